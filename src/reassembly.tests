import tasks
import server/scenarios { anonymous, kill, start }
import ./account { joined }
import ./helpers { Worker, rebuilding, stripping }
import ./main { play }

test "a piece goes back only after all that it covered, with all their bolts" with scenarios {
  play(() => {
    kofi = rebuilding(joined("kofi"))
    expect kofi.refit("Cylinder head", 10) fails e
      and e.message == "Head gasket has to go back on before Cylinder head."
    kofi.refit("Head gasket", 0)
    kofi.refit("Cylinder head", 9)
    expect kofi.refit("Manifold", 13) fails e
      and e.message == "Cylinder head needs 1 more bolt before Manifold covers it."
    expect kofi.refit("Cylinder head", 11) fails e and e.message.contains("only had 10 bolts")
    expect kofi.refit("Cylinder head", 8) fails e and e.message.contains("already has 9 bolts in")
    kofi.refit("Cylinder head", 10)
    kofi.refit("Manifold", 13)
  })
}

test "nothing is refitted until the teardown is finished" with scenarios {
  play(() => {
    expect stripping(joined("kofi")).refit("Battery", 2) fails e and e.message.contains("Finish")
  })
}

test "nothing comes off from under a piece that's back on" with scenarios {
  play(() => {
    kofi = rebuilding(joined("kofi"))
    kofi.refit("Head gasket", 0)
    kofi.refit("Cylinder head", 0)
    refusal = "Cylinder head is back on, and covers this piece. Take that off first."
    expect kofi.take_off("Head gasket") fails e and e.message == refusal
    expect kofi.record("Piston", "3", 2, [4]) fails e and e.message == refusal
    kofi.take_off("Cylinder head")
    expect kofi.take_off("Cylinder head") fails e and e.message.contains("already in its tray")
    kofi.take_off("Head gasket")
  })
}

test "a late call can't undo what someone has done since" with scenarios {
  play(() => {
    kofi = rebuilding(joined("kofi"))
    late = Server.reassembly.refit(kofi.seen("Battery"), 2)
    kofi.refit("Battery", 2)
    kofi.take_off("Battery")
    expect joined("ama").send(late) fails e and e.code == "changed_elsewhere"
    expect anonymous().send(late) fails e and e.kind is :signed_out
  })
}

test "if one covers a piece just as another takes it off, only one of them succeeds"
    with scenarios {
  play(() => {
    (kofi, ama) = (joined("kofi"), joined("ama"))
    simulate(only: [], () => {
      work = rebuilding(kofi)
      work.refit("Head gasket", 0)
      covering = Server.reassembly.refit(work.seen("Cylinder head"), 10)
      lifting = Server.reassembly.take_off(work.seen("Head gasket"))
      replies = tasks.map_index(2, i => if i == 0 {
        kofi.post_call(covering)
      } else {
        ama.post_call(lifting)
      })

      expect replies.count(reply => reply.status() == 200) == 1
      expect (work.piece("Cylinder head").bolts_in is none)
        == (work.piece("Head gasket").bolts_in is none)
    })
  })
}

test "a refit is saved once, even if the server crashes or its disk fails" with scenarios {
  play(() => {
    kofi = rebuilding(joined("kofi"))
    same_call = kofi.client.with_header("idempotency-key", "battery")
    refitting = Server.reassembly.refit(kofi.seen("Battery"), 1)
    _ = simulate(() => same_call.post_call(refitting))
    same_call.send(refitting)
    kill()
    start([])
    expect kofi.piece("Battery").bolts_in == 1 and kofi.piece("Battery").ref.revision == 2
  })
}
