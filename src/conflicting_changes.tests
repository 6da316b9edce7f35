// A press can reach the server after someone else's change, which its author never saw. These test
// what the server then saves. For what a slow save does to the screen, see late_saves.tests.
import test_tabs { BrowserTab, css }
import server/scenarios
import ./account { signed_in }
import ./helpers { rebuilding, stripping, tiny_png }
import ./main { play }

// Each press that ends a stage of the job, or throws away something that's recorded.
type Press = finish_teardown | close_unfinished | sign_off | delete | take_off | send_photo | settle

fn press(tab: BrowserTab, which: Press) {
  labels: List<Text> = match which {
    :finish_teardown => ["Finish the teardown", "Yes, it's finished"]
    :close_unfinished => ["More", "Close unfinished", "Close it"]
    :sign_off => ["Sign off"]
    :delete => ["Delete", "Delete it"]
    :take_off => ["Take off again", "Take it off"]
    :settle => {
      tab.click("Settle what's missing")
      tab.type("Bolts to settle", "1")
      tab.type("Why?", "Found")
      ["Settle"]
    }
    :send_photo => {
      tab.add_file("a.png", "image/png", tiny_png())
      tab.drop_files(css(".drop-zone"), ["a.png"])
      return
    }
  }

  for label in labels { tab.click(label) }
}

test "a late press is saved just if nobody has changed what it's about" with scenarios, test_tabs {
  set_time_limit(2m)
  play(() => {
    (which, is_overtaken) = (each(Press.all), each(false, true))
    is_rebuilt = which is :sign_off | :take_off
    office = signed_in("master")
    master = if is_rebuilt { rebuilding(office) } else { stripping(office) }
    if is_rebuilt {
      master.refit_all_but_battery()
      master.refit("Battery", 2)
    }

    if which is :settle { master.check("SHELF", [1]) }
    tab = master.open_tab()
    if which is :delete | :take_off | :send_photo | :settle { tab.click("Battery") }
    tab.set_network(:late_request(5s))
    press(tab, which)
    if is_overtaken {
      master.correct("Battery", it => { it.note = "Cracked" })
      master.photograph("Battery")
      if which is :settle { master.check("SHELF", [0]) }
    }

    lines = master.seen_car().value.history_size
    test_tabs.wait(20s)
    expect master.seen_car().value.history_size == if is_overtaken { lines } else { lines + 1 }
  })
}
