// A layer's number is corrected on the server, mostly in `mistyped_gravel`.
import calls { Edit }
import tasks
import server/scenarios { anonymous }
import ../share/record { Layer, coin, laid_by }
import ../share/sequence { sequence_of }
import ./conclusions
import ./finds
import ./helpers/excavations { gravel, mistyped_gravel }
import ./helpers/users { invited, joined, signed_in }
import ./helpers/work {
  correcting, journal_of, known_now, publish_now, publishing, remove_layer, saved_record,
  seen_layer,
}
import ./layers
import ./main { play }
import ./records

with scenarios

test "correcting a number and then correcting it back leaves only two entries in the journal" {
  play(() => {
    ann = mistyped_gravel()
    (before, entries) = (saved_record(ann), journal_of(ann))
    ann.send(correcting(21, 999_999))
    expect saved_record(ann).layers.get(999_999) == gravel()
    ann.send(correcting(999_999, 21))
    expect saved_record(ann) == before
    expect journal_of(ann)
      == [
        "Corrected the number of layer 999999, Gravel, to 21",
        "Corrected the number of layer 21, Gravel, to 999999",
      ] + entries
  })
}

test "a correction that's refused, or gives the same number, saves nothing" {
  play(() => {
    ann = mistyped_gravel()
    (before, entries) = (saved_record(ann), journal_of(ann))
    expect ann.send(correcting(21, 12)) fails e
      and e.message == "Layer 12 is already recorded, as “Road”."
    ann.send(correcting(21, 21))

    // A typed call can't hold these numbers.
    seen = `{"number":21,"layer":{"title":"Gravel","kind":"surface","description":"21 is rammed."}}`
    for number in ["0", "1000000", `"2a"`] {
      body = `{"code":"MIL27","seen":` + seen + `,"number":` + number + "}"
      reply = ann.post("/_calls/layers/correct_number", body)
      expect reply.status() == 400 and reply.contains(`"field":"number"`)
    }

    expect joined("bo").send(correcting(21, 2)) fails e and e.kind is :forbidden
    expect anonymous().send(correcting(21, 2)) fails e and e.kind is :signed_out
    expect saved_record(ann) == before and journal_of(ann) == entries
  })
}

test "every save that still names the old number is refused" {
  play(() => {
    (ann, pit) = (mistyped_gravel(), Layer { title: "Pit" })
    ann.send(correcting(21, 2))
    (before, entries) = (saved_record(ann), journal_of(ann))
    flavian = before.conclusions[1]
    naming = [
      ann.post_call(Server.layers.add("MIL27", 4, pit, above: [21])),
      ann.post_call(Server.layers.relate("MIL27", 21, 13)),
      ann.post_call(Server.layers.unrelate("MIL27", 1, 21)),
      ann.post_call(Server.layers.correlate("MIL27", 21, 12)),
      ann.post_call(Server.layers.uncorrelate("MIL27", 21, 12)),
      ann.post_call(Server.finds.add("MIL27", coin(21, 100))),
      ann.post_call(Server.finds.update("MIL27", 1, Edit.of(coin(3, 50), coin(21, 50)))),
      ann.post_call(Server.conclusions.add("MIL27", laid_by(21, 100))),
      ann.post_call(Server.conclusions.update("MIL27", 1, Edit.of(flavian, laid_by(21, 100)))),
    ]
    for reply in naming { expect reply.contains("There's no layer 21 in the record.") }

    changing = [
      ann.post_call(Server.layers.update("MIL27", 21, Edit.of(gravel(), pit))),
      ann.post_call(Server.layers.remove("MIL27", seen_layer(21, gravel()))),
      ann.post_call(correcting(21, 4)),
      ann.post_call(correcting(21, 21)),
    ]
    for reply in changing {
      expect reply.contains("Layer 21 has been removed, or its number has been corrected.")
    }

    expect ann.send(Server.finds.update("MIL27", 3, Edit.of(coin(21, 90), coin(21, 95)))) fails e
      and e.code == "changed_elsewhere"
    expect saved_record(ann) == before and journal_of(ann) == entries
  })
}

test "of a correction and a save at once that can't both be made, exactly one is" {
  play(() => {
    team = [mistyped_gravel(), invited("bo", :excavator).0]
    entries = journal_of(team[0]).size

    // Each save, with the number that the gravel then has, and how many layers there are.
    saves = [
      (correcting(21, 2), 2, 6),
      each(
        (Server.layers.add("MIL27", 2, Layer { title: "Pit" }), 21, 7),
        (correcting(21, 4), 4, 6),
      ),
    ]

    simulate(only: [], () => {
      replies = tasks.map_index(2, i => team[i].post_call(saves[i].0))
      expect replies.count(reply => reply.status() == 200) == 1
      (_, number, layer_count) = saves[if replies[0].status() == 200 { 0 } else { 1 }]
      saved = saved_record(team[0])
      expect saved.layers.get(number) == gravel() and saved.layers.size == layer_count
      expect saved.sequence
        == sequence_of([(1, number), (number, 3), (11, 12), (12, 13)], same: [(number, 12)])
      expect journal_of(team[0]).size == entries + 1
    })
  })
}

test "a correction is saved whole and once, even if the server crashes or its disk fails" {
  play(() => {
    ann = mistyped_gravel()
    (before, entries) = (saved_record(ann), journal_of(ann).size)
    same_call = ann.with_header("idempotency-key", "correction")
    _ = simulate(() => same_call.post_call(correcting(21, 2)))
    interrupted = (saved_record(ann), journal_of(ann).size)
    same_call.send(correcting(21, 2))
    after = saved_record(ann)
    expect after.layers.get(2) == gravel() and not after.layers_in_use().has(21)
    expect journal_of(ann).size == entries + 1
    expect interrupted == (before, entries) or interrupted == (after, entries + 1)
  })
}

test "a published layer keeps its number, and one that's been recorded since can be corrected" {
  play(() => {
    (ann, admin, pit) = (mistyped_gravel(), signed_in("admin"), Layer { title: "Pit" })
    ann.send(Server.layers.add("MIL27", 4, pit))
    _ = publish_now(admin)
    ann.send(correcting(21, 21))
    expect ann.send(correcting(21, 2)) fails e
      and e.message.starts_with("Layer 21 is published in edition 1, so its number can't be")
    expect not ann.send(Server.records.workbench("MIL27")).has_changes

    // This 4 is a new layer, though edition 1 had one too.
    remove_layer(ann, 4)
    _ = publish_now(admin)
    ann.send(Server.layers.add("MIL27", 4, pit))
    ann.send(correcting(4, 40, layer: pit, known: known_now(ann)))
    ann.send(correcting(40, 4, layer: pit))
  })
}

test "of a correction and the layer's first publication at once, exactly one is made" {
  play(() => {
    (ann, admin) = (mistyped_gravel(), signed_in("admin"))
    reviewed = publishing(admin)
    simulate(only: [], () => {
      replies = tasks.map_index(2, i => if i == 0 {
        ann.post_call(correcting(21, 2))
      } else {
        admin.post_call(reviewed)
      })

      expect replies.count(reply => reply.status() == 200) == 1
      bench = ann.send(Server.records.workbench("MIL27"))
      expect bench.record.layers.has(21) == (bench.latest_edition == 1)
    })
  })
}
