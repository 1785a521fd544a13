// The server refuses a save that names a number which has passed to another layer.
import calls { Edit }
import tasks
import server/scenarios { kill, start }
import ../share/record { Layer, coin, laid_by }
import ./conclusions
import ./finds
import ./helpers/excavations { gravel, mistyped_gravel }
import ./helpers/users { invited }
import ./helpers/work {
  correcting, journal_of, known_now, record_layer, saved_record, seen_conclusion, seen_find,
  seen_layer,
}
import ./layers
import ./main { play }

with scenarios

test "a correction that arrives late doesn't renumber the layer that has since taken the number" {
  play(() => {
    ann = mistyped_gravel()
    ann.send(correcting(21, 2))
    record_layer(ann, 21, "Wall")
    expect ann.send(correcting(21, 4)) fails e and e.code == "number_passed"
    expect ann.send(correcting(21, 4, known: known_now(ann))) fails e
      and e.code == "changed_elsewhere"
    expect saved_record(ann).layers.keys().sorted() == [1, 2, 3, 11, 12, 13, 21]
  })
}

test "every save that names a number which has passed to a layer with the same words is refused" {
  play(() => {
    (ann, pit) = (mistyped_gravel(), Layer { title: "Pit" })
    known = known_now(ann)
    ann.send(correcting(21, 2))
    ann.send(Server.layers.add("MIL27", 21, gravel()))
    ann.send(Server.finds.add("MIL27", coin(21, 70), known: known_now(ann)))
    ann.send(Server.conclusions.add("MIL27", laid_by(21, 70), known: known_now(ann)))
    kill()
    start([])

    entries = journal_of(ann)
    layer = seen_layer(21, gravel())
    find = seen_find(5, coin(21, 70))
    conclusion = seen_conclusion(2, laid_by(21, 70))
    revising = Edit.of(laid_by(21, 70), laid_by(21, 80))
    replies = [
      ann.post_call(Server.layers.add("MIL27", 4, pit, below: [21], known: known)),
      ann.post_call(Server.layers.update("MIL27", 21, Edit.of(gravel(), pit), known: known)),
      ann.post_call(correcting(21, 4, known: known)),
      ann.post_call(Server.layers.remove("MIL27", layer, known: known)),
      ann.post_call(Server.layers.relate("MIL27", 21, 13, known: known)),
      ann.post_call(Server.layers.unrelate("MIL27", 1, 21, known: known)),
      ann.post_call(Server.layers.correlate("MIL27", 21, 12, known: known)),
      ann.post_call(Server.layers.uncorrelate("MIL27", 21, 12, known: known)),
      ann.post_call(Server.finds.add("MIL27", coin(21, 100), known: known)),
      ann.post_call(
        Server.finds.update("MIL27", 1, Edit.of(coin(3, 50), coin(21, 50)), known: known)
      ),
      ann.post_call(Server.finds.remove("MIL27", find, known: known)),
      ann.post_call(Server.conclusions.add("MIL27", laid_by(21, 100), known: known)),
      ann.post_call(Server.conclusions.update("MIL27", 2, revising, known: known)),
      ann.post_call(Server.conclusions.withdraw("MIL27", conclusion, known: known)),
    ]
    for reply in replies {
      expect reply.contains("Layer 21 is now another layer, “Gravel”.")
    }

    expect journal_of(ann) == entries
  })
}

test "a find that's saved while its layer's number is passed on never reaches the next layer" {
  play(() => {
    (ann, bo) = (mistyped_gravel(), invited("bo", :excavator).0)
    adding = Server.finds.add("MIL27", coin(21, 70), known: known_now(bo))
    simulate(only: [], () => {
      replies = tasks.map_index(2, i => if i == 0 {
        bo.post_call(adding)
      } else {
        ann.send(correcting(21, 2))
        ann.post_call(Server.layers.add("MIL27", 21, Layer { title: "Wall" }))
      })

      expect saved_record(ann).finds.get(5)
        == if replies[0].status() == 200 { some(coin(2, 70)) } else { none }
    })
  })
}
