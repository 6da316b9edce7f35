import calls { Edit }
import server/access_test { Customer }
import server/scenarios { anonymous }
import server/two_worlds
import ./account { joined, signed_in }
import ./car { Owner }
import ./helpers { Worker, as_picture, stripping, tiny_png, try_tray_calls }
import ./main { play }
import ./people { invited }
import ./owners
import ./photos
import ./closing

// This fails if a user can see or change what's another's, or use what's only for staff. It finds
// each export by itself. The yard's people share their cars, so list here any that's for all.
test "each route keeps users apart" with scenarios {
  set_time_limit(5m)
  access_test.run(play, set_up_users, [
    :shared("/_calls/account/join"),
    :shared("/_calls/reset/*"),
    :shared("/_calls/cars/*"),
    :shared("/_calls/closing/list"),
    :shared("/_calls/history/*"),
    :shared("/_calls/photos/*"),
    :shared("/photos/*"),
    :shared("/_calls/round/size"),
    :shared("/_calls/loose_bolts/report"),
    :shared("/_calls/pieces/*"),
    :shared("/_calls/reassembly/*"),
    :shared("/_calls/storeroom/*"),
    :shared("/_calls/trays/*"),
    :shared("/_calls/worksheet/*"),
  ])
}

// The test above lets a `:shared` route send anything. This one plays a scene twice, changing only
// a secret, and fails if any route then sends an outsider something different. owners.tests does
// the same for a car's owner.
test "only the master can tell what someone's email address is" with scenarios {
  set_time_limit(5m)
  two_worlds.run(play, worlds => {
    (master, (bo, _)) = (signed_in("master"), invited("bo"))
    _ = worlds.secretly_either(
      owner: master,
      outsiders: [bo, anonymous()],
      () => master.post_call(Server.people.invite("Ann", "ann@example.com", :apprentice)),
      () => master.post_call(Server.people.invite("Ann", "amy@example.com", :apprentice)),
    )

    // The test can't make up these calls by itself.
    worker = stripping(copy bo)
    for outsider in [copy bo, anonymous()] {
      _ = outsider.post_call(Server.photos.set(worker.car_id, 1, none, as_picture(tiny_png())))
      _ = outsider.post_call(Server.closing.sign_off(worker.seen_car()))
      _ = outsider.post_call(Server.closing.reopen(worker.seen_car()))
      try_tray_calls(outsider, worker)
    }
  })
}

const needs_an_account = """
  /photos/* /_calls/* except /_calls/account/join /_calls/account/sign_in /_calls/reset/* /_calls/session
  /_calls/sign_out
  """

// This is called for each of two users, on one server. If the test can't make an export work, it
// prints a line to add here, and a release waits for that.
fn set_up_users(name: Str) -> Customer {
  (user, signed_out, master) = (joined(name), joined("old-{name}"), signed_in("master"))
  expect signed_out.post("/_calls/sign_out", "").status() == 204
  (leaver, leaver_id) = invited("left-{name}", :master)
  (dismissed, dismissed_id) = invited("gone-{name}")
  master.send(Server.people.set_disabled(dismissed_id, true))
  set_up_car(stripping(user, name).beside(master), name)
  Customer {
    people: [user],
    staff: [copy master],  // They may see every user's data.
    staff_only: [
      "/_calls/people/*",
      "/_calls/practice/*",
      "/_calls/round/cars",
      "/_calls/owners/*",
      "/_calls/inspections/*",
      "/_calls/closing/* except /_calls/closing/list",
      "/_calls/loose_bolts/account_for",
      "/_calls/settling/*",
    ],
    refused: [(signed_out, needs_an_account), (dismissed, needs_an_account)],
    leavers: [(leaver, master.new_call(Server.people.set_disabled(leaver_id, true)))],
  }
}

// Sends the calls that the test can't make up by itself.
fn set_up_car(master: Worker, name: Str) {
  owner = Owner { name: "Mrs {name}" }
  _ = master.client.send(Server.owners.update(master.car_id, Edit.of(Owner {}, owner)))
  _ = master.client.send(Server.owners.update(master.car_id, Edit.of(owner, owner)))
  for _ in 0..2 { master.photograph("Battery") }
  master.mark("Battery")
  master.call_off("Battery")
  master.mark("Head gasket")
  master.check("2", [6, 0])
  master.settle("Manifold", 1)
}
