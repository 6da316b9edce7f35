// A save can finish after its author has gone on to something else. These test what it then closes.
import test_tabs { BrowserTab, becomes_true, css, role, wait }
import server/scenarios
import ./account { joined, signed_in }
import ./helpers { Worker, answer, click_each, pump_and_sump }
import ./main { play }

test "a slow refit closes its own piece if that's open, and not the next"
    with scenarios, test_tabs {
  play(() => {
    kofi = pump_and_sump(joined("kofi"))
    (tab, moves_on) = (kofi.open_tab(), each(true, false))
    click_each(tab, ["Pump", "All 6 are in"])
    tab.set_network(each(:late_request(4s), :late_reply(4s), :offline))
    tab.click("Refit with every bolt in")
    if moves_on { click_each(tab, ["Close", "Sump", "Bolt 9"]) }
    tab.set_network(:ok)
    expect becomes_true(20s, () => tab.is_visible("Pump is back on."))
    wait(20s)
    expect kofi.piece("Pump").bolts_in == 6
    expect tab.is_visible(role(:dialog)) == moves_on
    if moves_on {
      expect tab.texts(css("dialog :is(h2, output)")) == ["Sump", "9 of 14 in"]
    }
  })
}

fn await_inspection(master: Worker, name: Str) {
  master.mark(name)
  master.refit(name, master.piece(name).details.bolts)
}

test "a slow pass leaves the next piece on the round open, with what's typed"
    with scenarios, test_tabs {
  play(() => {
    master = pump_and_sump(signed_in("master"))
    for name in ["Pump", "Sump"] { await_inspection(master, name) }
    tab = master.client.open_tab("/round")
    tab.click("Pump")
    tab.set_network(:late_request(4s))
    click_each(tab, ["Pass it", "Close", "Sump", "Send it back"])
    tab.type("What has to be put right?", "Crooked")
    wait(20s)
    expect master.piece("Pump").inspection == :passed
    expect tab.texts(css("dialog h2")) == ["Sump"]
    expect tab.value("What has to be put right?") == "Crooked"
  })
}

test "a piece stays open when its car leaves the round, and doesn't come back with it"
    with scenarios, test_tabs {
  play(() => {
    master = pump_and_sump(signed_in("master"))
    await_inspection(master, "Pump")
    tab = master.client.open_tab("/round")
    click_each(tab, ["Pump", "Call off the inspection"])
    expect tab.count(css(".stop")) == 0 and tab.is_visible("Mark for inspection")
    tab.click("Close")
    master.report_loose(1, "Floor")
    expect becomes_true(20s, () => tab.is_visible("1 loose bolt"))
    expect not tab.is_visible(role(:dialog))
  })
}

// ## Two forms in one piece's dialog

// Opens Pump's dialog, with a settlement typed in it that someone else has since made.
fn with_settlement_open(master: Worker) -> BrowserTab {
  master.check("A", [6], absent: "Pump")
  tab = master.client.open_tab("/cars/{master.car_id}?piece=1")
  begin(tab, :settle, typed: "Found")
  master.settle("Pump", 0, piece: true)
  tab
}

test "a save leaves a piece's dialog open just while another form is open in it"
    with scenarios, test_tabs {
  play(() => {
    master = pump_and_sump(signed_in("master"))
    (save, is_canceled) = (each(Save.refit, :pass, :send_back), each(false, true))
    tab = with_settlement_open(master)
    if save is not :refit { await_inspection(master, "Pump") }
    wait(15s)
    if is_canceled { tab.click("Cancel") }
    lines = master.history().size
    tab.click(lead_up_to(tab, save))
    expect master.history().size == lines + 1
    if is_canceled {
      expect not tab.is_visible(role(:dialog))
    } else {
      expect tab.value("Why?") == "Found"
    }
  })
}

test "a settlement leaves a reason for sending back as it was typed" with scenarios, test_tabs {
  play(() => {
    master = pump_and_sump(signed_in("master"))
    await_inspection(master, "Pump")
    tab = master.open_tab()
    begin(tab, :send_back, typed: "Crooked")
    master.take_off("Pump")
    master.check("A", [5])
    wait(15s)
    tab.click(lead_up_to(tab, :settle))
    expect master.piece("Pump").missing.is_nothing() and not tab.is_visible("Why?")
    expect tab.value("What has to be put right?") == "Crooked"
  })
}

// ## Every save, and everything that can be opened after it

// Each press that saves something and can be left while it waits, with its notice.
table Save      | notice: Str {
  refit         | "Pump is back on."
  refit_some    | "Pump has 3 bolts left over."
  pass          | "Pump has passed."
  pass_on_round | "Pump has passed."
  send_back     | ""
  settle        | "What you settled is in tray A again."
  take_off      | ""
  recount       | ""
  delete        | ""
  check         | "Tray A is checked."
  check_extra   | "The check is saved. Take the 2 extra bolts to the master."
  place         | ""
  report        | ""
  record        | "Clip is piece 3."
  close_job     | ""
  book_in       | ""
  add_practice  | ""
}

// Makes Pump ready for a save, and gives the address where that's pressed.
fn prepare(master: Worker, save: Save) -> Text {
  match save {
    :pass | :pass_on_round | :send_back => await_inspection(master, "Pump")
    :take_off => master.refit("Pump", 2)
    :settle => master.check("A", [5])
    else => {}
  }

  match save {
    :pass_on_round => "/round"
    :book_in | :add_practice => "/"
    :record => "/cars/{master.car_id}?tab=take_off"
    else => "/cars/{master.car_id}?tab=trays"
  }
}

fn open_piece(tab: BrowserTab, name: Str) {
  if not tab.is_visible(role(:dialog, name)) {
    if tab.is_visible(role(:tab, "Put back")) { tab.click(role(:tab, "Put back")) }
    tab.click(css(":is(#ready, #short, #inspect, .stop) button", text: name))
  }
}

fn fill(tab: BrowserTab, entries: [(Str, Str)]) {
  for (label, text) in entries { tab.type(label, text) }
}

// Does all but the last press of a save, and gives that one's label.
fn lead_up_to(tab: BrowserTab, save: Save) -> Text {
  match save {
    :refit => {
      open_piece(tab, "Pump")
      tab.click("All 6 are in")
      "Refit with every bolt in"
    }
    :refit_some => {
      open_piece(tab, "Pump")
      tab.click("Bolt 3")
      "Refit with 3 bolts left over"
    }
    :pass | :pass_on_round => {
      open_piece(tab, "Pump")
      "Pass it"
    }
    :send_back => {
      begin(tab, :send_back)
      "Send back"
    }
    :settle => {
      begin(tab, :settle)
      tab.type("Bolts to settle", "1")
      "Settle"
    }
    :take_off => {
      open_piece(tab, "Pump")
      tab.click("Take off again")
      "Take it off"
    }
    :recount => {
      begin(tab, :correct)
      tab.type("Its bolts", "7")
      "Save"
    }
    :delete => {
      open_piece(tab, "Pump")
      tab.click("Delete")
      "Delete it"
    }
    :check | :check_extra => {
      tab.click("Check tray A")
      answer(tab, "Pump", if save is :check { "5" } else { "8" })
      "Save the check"
    }
    :place => {
      begin(tab, :place)
      "Save"
    }
    :report => {
      begin(tab, :report)
      "Tell the master"
    }
    :record => {
      fill(tab, [("Piece", "Clip"), ("Tray", "C"), ("Bolts", "1")])
      "Record piece"
    }
    :close_job => {
      click_each(tab, ["More", "Close unfinished"])
      "Close it"
    }
    :book_in => {
      begin(tab, :book_in)
      fill(tab, [("Number plate", "AS 77-21"), ("Make and model", "Nissan Almera")])
      "Book in"
    }
    :add_practice => "Add a practice engine"
  }
}

// Each thing that can be opened, and the field in it that's then typed in.
table Next   | field: Str {
  count_sump | ""
  count_pump | ""
  correct    | "Its note"
  send_back  | "What has to be put right?"
  settle     | "Why?"
  check      | "Bolts found"
  place      | "Where is it kept?"
  report     | "Where?"
  change_car | "Job"
  record     | "Piece"
  book_in    | "Job"
}

fn begin(tab: BrowserTab, next: Next, typed: Str = "4") {
  if next is :count_pump | :correct | :send_back | :settle { open_piece(tab, "Pump") }
  match next {
    :count_sump => open_piece(tab, "Sump")
    :count_pump => {}
    :correct => tab.click("Edit")
    :send_back => tab.click("Send it back")
    :settle => tab.click("Settle what's missing")
    :check => click_each(tab, [role(:tab, "Trays"), "Check tray B"])
    :place => click_each(tab, [role(:tab, "Trays"), "Place of tray B"])
    :report => tab.click("I found a loose bolt")
    :change_car => click_each(tab, ["More", "Change the plate, model or job"])
    :record => click_each(tab, [role(:tab, "Trays"), role(:tab, "Take off")])
    :book_in => tab.click("Book in a car")
  }

  if next.field == "" { tab.click("Bolt {typed}") } else { tab.type(next.field, typed) }
}

// The save arrives, but its reply doesn't until `finish`. A busy form can be left after 30 seconds.
fn press_in_outage(tab: BrowserTab, save: Save) {
  label = lead_up_to(tab, save)
  tab.set_network(:lost_reply(1))
  tab.click(label)
  tab.set_network(:offline)
  wait(35s)
}

fn leave_dialog(tab: BrowserTab) {
  if tab.is_visible(role(:dialog)) { tab.press("escape") }
  expect not tab.is_visible(role(:dialog))
}

fn finish(tab: BrowserTab, save: Save) {
  tab.set_network(:ok)
  expect save.notice == "" or becomes_true(30s, () => tab.is_visible(save.notice))
  wait(30s)
}

fn expect_to_outlast(save: Save, next: Next, leave: fn(BrowserTab)) {
  master = pump_and_sump(signed_in("master"))
  tab = master.client.open_tab(prepare(master, save))
  press_in_outage(tab, save)
  leave(tab)
  begin(tab, next, typed: "5")
  address = tab.address()
  finish(tab, save)
  expect tab.address() == address
  if next.field == "" {
    expect tab.texts(css("output b")) == ["5"]
  } else {
    expect tab.value(next.field) == "5"
  }
}

test "whatever else is opened after a save outlasts it" with scenarios, test_tabs {
  set_time_limit(5m)
  play(() => {
    save = each(Save.all.filter(it => it is not :pass_on_round))
    next: Next = match save {
      :book_in | :add_practice => :book_in
      :close_job => each(:check, :place, :report, :change_car, :correct)
      else => each(:count_sump, :check, :place, :report)
    }

    expect_to_outlast(save, next, leave_dialog)
  })
}

test "so does the same piece or form, if it's opened again" with scenarios, test_tabs {
  set_time_limit(5m)
  play(() => {
    (save, next) = each([
      (Save.refit, Next.correct),
      (:refit_some, :count_pump),
      (:take_off, :count_pump),
      (:recount, :count_pump),
      (:recount, :correct),
      (:settle, :count_pump),
      (:settle, :settle),
      (:check, :count_pump),
      (:pass, :send_back),
      (:pass_on_round, :send_back),
      (:send_back, :send_back),
      (:record, :record),
    ])

    expect_to_outlast(save, next, leave_dialog)
  })
}

test "so does a form that's opened in the save's own dialog" with scenarios, test_tabs {
  set_time_limit(5m)
  play(() => {
    (save, next) = each([
      (Save.refit, Next.correct),
      (:pass, :send_back),
      (:pass_on_round, :correct),
      (:send_back, :send_back),
      (:settle, :settle),
    ])

    expect_to_outlast(save, next, tab => if tab.is_visible("Cancel") { tab.click("Cancel") })
  })
}

test "a late save closes its own dialog, if that has stayed open" with scenarios, test_tabs {
  set_time_limit(5m)
  play(() => {
    save = each(Save.all.filter(it => it is not :take_off | :recount | :check_extra))
    master = pump_and_sump(signed_in("master"))
    tab = master.client.open_tab(prepare(master, save))
    press_in_outage(tab, save)
    finish(tab, save)
    expect not tab.is_visible(role(:dialog)) and not tab.address().contains("piece=")
    expect tab.address().starts_with("/cars/") == (save is not :pass_on_round)
  })
}

test "a late delete takes its piece out of the address, even if that was opened again"
    with scenarios, test_tabs {
  play(() => {
    master = pump_and_sump(signed_in("master"))
    tab = master.open_tab()
    press_in_outage(tab, :delete)
    leave_dialog(tab)
    open_piece(tab, "Pump")
    finish(tab, :delete)
    expect not tab.is_visible(role(:dialog)) and not tab.address().contains("piece=")
  })
}
