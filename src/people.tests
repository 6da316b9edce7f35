import test_tabs { open_tab }
import server/scenarios { TestClient, anonymous, checkpoint, kill, start }
import ./account { mailed_code, signed_in }
import ./main { play }
import ./people
import ./reset
import ./roles { Role }

// Returns someone whom the master has invited, and their account's id.
pub fn invited(name: Str, role: Role = :apprentice) -> (TestClient, Text) {
  (master, since) = (signed_in("master"), checkpoint())
  master.send(Server.people.invite(name, "{name}@example.com", role))
  anonymous().send(Server.reset.set_password(mailed_code(name, since), "a-password"))
  (signed_in(name), id_of(master, name))
}

fn id_of(staff: TestClient, name: Str) -> Text {
  everyone = staff.send(Server.people.list())
  copy (everyone.first_where(it => it.email == "{name}@example.com") else panic("not listed")).id
}

test "a master invites another, demotes them, and disables them" with scenarios, test_tabs {
  play(() => {
    (office, since) = (signed_in("master").open_tab("/account"), checkpoint())
    office.click("People")
    office.type("Their name", "ann")
    office.type("Their email", "ann@example.com")
    office.type("Their role", "master")
    office.click("Invite")
    anonymous().send(Server.reset.set_password(mailed_code("ann", since), "a-password"))

    ann = signed_in("ann")
    expect ann.send(Server.people.list()).size == 2
    office.click("Change ann@example.com")
    office.click("Make apprentice")
    expect ann.send(Server.people.list()) fails e and e.kind is :forbidden
    office.click("Change ann@example.com")
    office.click("Disable")
    expect ann.send(Server.people.list()) fails e and e.kind is :signed_out
  })
}

test "an apprentice can't invite anyone, or make himself a master" with scenarios {
  play(() => {
    (kofi, kofi_id) = invited("kofi")
    inviting = Server.people.invite("cy", "cy@example.com", :apprentice)
    expect kofi.send(inviting) fails e and e.kind is :forbidden
    renaming = Server.people.rename(kofi_id, Edit.of("kofi", "Master"))
    expect kofi.send(renaming) fails e and e.kind is :forbidden
    expect kofi.send(Server.people.set_role(kofi_id, :master)) fails e and e.kind is :forbidden
  })
}

test "a master can disable another, even the first, but not themselves" with scenarios {
  play(() => {
    ((ann, ann_id), first) = (invited("ann", :master), signed_in("master"))
    ann.send(Server.people.set_disabled(id_of(ann, "master"), true))
    expect first.send(Server.people.list()) fails e and e.kind is :signed_out
    expect ann.send(Server.people.set_disabled(ann_id, true)) fails e and e.kind is :forbidden
  })
}

test "the first master gives himself his real name" with scenarios, test_tabs {
  play(() => {
    tab = signed_in("master").open_tab("/people")
    tab.click("Change master@example.com")
    expect not tab.is_visible("Disable")
    tab.click("Rename")
    tab.type("Name", "Master Owusu")
    tab.click("Save")
    expect tab.has_text("Your account", "Master Owusu")
  })
}

// ## A removed master's invitations

// Returns the code in their link.
fn invite_as(sender: TestClient, name: Str, role: Role = :apprentice) -> Text {
  since = checkpoint()
  sender.send(Server.people.invite(name, "{name}@example.com", role))
  mailed_code(name, since)
}

fn joins_by(code: Str) -> Bool {
  not (anonymous().send(Server.reset.set_password(code, "a-password")) fails _)
}

fn names_listed(staff: TestClient) -> List<Text> {
  staff.send(Server.people.list()).map(person => Text(person.name)).sorted()
}

type Removal = disable | demote

fn set_removed(office: TestClient, id: Str, how: Removal, is_removed: Bool) {
  role: Role = if is_removed { :apprentice } else { :master }
  match how {
    :disable => office.send(Server.people.set_disabled(id, is_removed))
    :demote => office.send(Server.people.set_role(id, role))
  }
}

test "removing a master withdraws the invitations that he sent last, for good" with scenarios {
  play(() => {
    ((yaw, yaw_id), office, how) = (invited("yaw", :master), signed_in("master"), each(Removal.all))
    (to_esi, to_ama) = (invite_as(yaw, "esi", :master), invite_as(yaw, "ama"))
    _ = invite_as(yaw, "kojo")
    expect joins_by(invite_as(yaw, "abena"))
    to_kojo = invite_as(office, "kojo")
    kill()
    start([])

    set_removed(office, yaw_id, how, true)
    expect names_listed(office) == ["Master", "abena", "kojo", "yaw"]
    expect not joins_by(to_esi) and not joins_by(to_ama)
    expect signed_in("abena").send(Server.account.me()).name == "abena" and joins_by(to_kojo)

    set_removed(office, yaw_id, how, false)
    expect not joins_by(to_esi)
    expect joins_by(invite_as(office, "esi")) and joins_by(invite_as(office, "ama"))
    expect not signed_in("esi").send(Server.account.me()).is_master
  })
}
