import tasks
import test_tabs { css, open_tab }
import server/scenarios { TestClient, anonymous, checkpoint, kill, start }
import ./account { mailed_code, signed_in }
import ./helpers { click_each }
import ./main { play }
import ./people
import ./reset
import ./roles { Role }

// Returns someone whom the master has invited, and their account's id.
pub fn invited(name: Str, role: Role = :apprentice) -> (TestClient, Text) {
  (master, since) = (signed_in("master"), checkpoint())
  master.send(Server.people.invite(name, "{name}@example.com", role))
  anonymous().send(Server.reset.set_password(mailed_code(name, since), "a-password"))
  (signed_in(name), id_of(master, name))
}

fn id_of(staff: TestClient, name: Str) -> Text {
  everyone = staff.send(Server.people.list())
  copy (everyone.first_where(it => it.email == "{name}@example.com") else panic("not listed")).id
}

test "a master invites another, demotes them, and disables them" with scenarios, test_tabs {
  play(() => {
    (office, since) = (signed_in("master").open_tab("/account"), checkpoint())
    office.click("People")
    office.type("Their name", "ann")
    office.type("Their email", "ann@example.com")
    office.type("Their role", "master")
    office.click("Invite")
    anonymous().send(Server.reset.set_password(mailed_code("ann", since), "a-password"))

    ann = signed_in("ann")
    expect ann.send(Server.people.list()).size == 2
    office.click("Change ann@example.com")
    office.click("Make apprentice")
    expect ann.send(Server.people.list()) fails e and e.kind is :forbidden
    office.click("Change ann@example.com")
    office.click("Disable")
    expect ann.send(Server.people.list()) fails e and e.kind is :signed_out
  })
}

test "an apprentice can't invite anyone, or make himself a master" with scenarios {
  play(() => {
    (kofi, kofi_id) = invited("kofi")
    inviting = Server.people.invite("cy", "cy@example.com", :apprentice)
    expect kofi.send(inviting) fails e and e.kind is :forbidden
    renaming = Server.people.rename(kofi_id, Edit.of("kofi", "Master"))
    expect kofi.send(renaming) fails e and e.kind is :forbidden
    expect kofi.send(Server.people.set_role(kofi_id, :master)) fails e and e.kind is :forbidden
  })
}

test "a master can disable another, even the first, but not themselves" with scenarios {
  play(() => {
    ((ann, ann_id), first) = (invited("ann", :master), signed_in("master"))
    ann.send(Server.people.set_disabled(id_of(ann, "master"), true))
    expect first.send(Server.people.list()) fails e and e.kind is :signed_out
    expect ann.send(Server.people.set_disabled(ann_id, true)) fails e and e.kind is :forbidden
  })
}

test "the first master gives himself his real name" with scenarios, test_tabs {
  play(() => {
    tab = signed_in("master").open_tab("/people")
    tab.click("Change master@example.com")
    expect not tab.is_visible("Disable")
    tab.click("Rename")
    tab.type("Name", "Master Owusu")
    tab.click("Save")
    expect tab.has_text("Your account", "Master Owusu")
  })
}

// ## Withdrawing invitations

// Returns the code in their link.
fn invite_as(sender: TestClient, name: Str, role: Role = :apprentice) -> Text {
  since = checkpoint()
  sender.send(Server.people.invite(name, "{name}@example.com", role))
  mailed_code(name, since)
}

fn joins_by(code: Str) -> Bool {
  not (anonymous().send(Server.reset.set_password(code, "a-password")) fails _)
}

fn names_listed(staff: TestClient) -> List<Text> {
  staff.send(Server.people.list()).map(person => Text(person.name)).sorted()
}

test "the master withdraws an invitation, but only one that's waiting" with scenarios, test_tabs {
  play(() => {
    (_, office) = (invited("kofi"), signed_in("master"))
    to_esi = invite_as(office, "esi")
    tab = office.open_tab("/people")
    expect tab.texts(css(".piece-row:has(.badge) :is(strong, .badge)")) == ["esi", "Invited"]
    tab.click("Change kofi@example.com")
    expect tab.is_visible("Disable") and not tab.is_visible("Withdraw the invitation")
    tab.press("escape")

    click_each(tab, ["Change esi@example.com", "Withdraw the invitation"])
    expect tab.texts(css(".piece-row strong")).sorted() == ["Master", "kofi"]
    expect not joins_by(to_esi)
  })
}

type Removal = disable | demote

fn set_removed(office: TestClient, id: Str, how: Removal, is_removed: Bool) {
  role: Role = if is_removed { :apprentice } else { :master }
  match how {
    :disable => office.send(Server.people.set_disabled(id, is_removed))
    :demote => office.send(Server.people.set_role(id, role))
  }
}

test "removing a master withdraws the invitations that he sent last, for good" with scenarios {
  play(() => {
    ((yaw, yaw_id), office, how) = (invited("yaw", :master), signed_in("master"), each(Removal.all))
    (to_esi, to_ama) = (invite_as(yaw, "esi", :master), invite_as(yaw, "ama"))
    _ = invite_as(yaw, "kojo")
    expect joins_by(invite_as(yaw, "abena"))
    to_kojo = invite_as(office, "kojo")
    kill()
    start([])

    set_removed(office, yaw_id, how, true)
    expect names_listed(office) == ["Master", "abena", "kojo", "yaw"]
    expect not joins_by(to_esi) and not joins_by(to_ama)
    expect signed_in("abena").send(Server.account.me()).name == "abena" and joins_by(to_kojo)

    set_removed(office, yaw_id, how, false)
    expect not joins_by(to_esi)
    expect joins_by(invite_as(office, "esi")) and joins_by(invite_as(office, "ama"))
    expect not signed_in("esi").send(Server.account.me()).is_master
  })
}

type Sender = yaw | efua
type Guest = esi | ama

type Step =
  | invite(Sender, Guest, Role)
  | invite_from_office(Guest)
  | accept(Guest)
  | withdraw(Guest)
  | remove(Sender, Removal)
  | restore(Sender, Removal)

// The yard's people, by the ticket's words. `waiting` has each live link and who last sent it.
data Roll {
  removed: Set<(Sender, Removal)> = Set(),
  waiting: Map<Guest, (Text, Sender?)> = Map(),
  joined: Set<Guest> = Set(),
  links: List<Text> = [],
}

fn Roll.take_step(edit self, office: TestClient, step: Step) {
  match step {
    :invite(sender, guest, role) => {
      if @removed.any(it => it.0 == sender) or @joined.has(guest) { return }
      @note_link(guest, invite_as(signed_in(sender.name), guest.name, role), sender)
    }
    :invite_from_office(guest) => {
      if not @joined.has(guest) { @note_link(guest, invite_as(office, guest.name), none) }
    }
    :accept(guest) => {
      (code, _) = @waiting.swap_remove(guest) else return
      expect joins_by(code)
      @joined.add(guest)
    }
    :withdraw(guest) => {
      _ = @waiting.swap_remove(guest) else return
      office.send(Server.people.withdraw(id_of(office, guest.name)))
    }
    :remove(sender, how) => {
      set_removed(office, id_of(office, sender.name), how, true)
      @removed.add((sender, how))
      @waiting.retain((_, link) => link.1 != sender)
    }
    :restore(sender, how) => {
      set_removed(office, id_of(office, sender.name), how, false)
      @removed.swap_remove((sender, how))
    }
  }
}

fn Roll.note_link(edit self, guest: Guest, code: Str, sender: Sender?) {
  @waiting[guest] = (Text(code), sender)
  @links.push(code)
}

test "a link works just while its last sender has stayed a master" (steps: [Step; 10])
    with scenarios {
  set_time_limit(2m)
  play(() => {
    for sender in Sender.all { _ = invited(sender.name, :master) }
    office = signed_in("master")
    var roll = Roll {}
    for step in steps {
      roll.take_step(office, step)
      guests = Guest.all.filter(it => roll.waiting.has(it) or roll.joined.has(it))
      expect names_listed(office)
        == (guests.map(guest => Text(guest.name)) + ["Master", "efua", "yaw"]).sorted()
    }

    for code in roll.links {
      expect joins_by(code) == roll.waiting.any((_, it) => it.0 == code)
    }
  })
}

test "an invitation that's sent or accepted as its sender is removed doesn't outlast him"
    with scenarios {
  play(() => {
    ((yaw, yaw_id), office, how) = (invited("yaw", :master), signed_in("master"), each(Removal.all))
    to_ama = invite_as(yaw, "ama")
    simulate(only: [], () => {
      was_saved = tasks.map_index(3, i => match i {
        0 => not (set_removed(office, yaw_id, how, true) fails _)
        1 => joins_by(to_ama)
        else => not (yaw.send(Server.people.invite("esi", "esi@example.com", :master)) fails _)
      })

      expect was_saved[0] and not office.send(Server.people.list()).any(it => it.is_invited)
      expect names_listed(office).has("ama") == was_saved[1]
    })
  })
}
