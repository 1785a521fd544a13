import tasks
import server/scenarios { anonymous, kill, start }
import ../share/sequence { sequence_of }
import ./editions
import ./helpers/excavations { mill_lane, two_trenches }
import ./helpers/users { invited, joined }
import ./helpers/work { record_layer, saved_record, seen_layer }
import ./journal
import ./main { play }
import ./records

with scenarios

test "a relation that would close a loop is refused, and the loop is spelled out" {
  play(() => {
    ann = mill_lane()
    expect ann.send(Server.layers.relate("MIL27", 3, 1)) fails e
      and e.message == "That would put layer 3 above itself: 3 above 1 above 2 above 3."
    expect ann.send(Server.layers.relate("MIL27", 2, 2)) fails e
      and e.message == "A layer can't lie on itself."

    pit = Server.layers.add("MIL27", 4, Layer { title: "Pit" }, above: [3], below: [1])
    expect ann.send(pit) fails e and e.message.contains("above itself")
    expect saved_record(ann).sequence == sequence_of([(1, 2), (2, 3)])
    expect saved_record(ann).layers.size == 3
  })
}

test "of three excavators who each save a third of a loop at once, just one is refused" {
  play(() => {
    team = [mill_lane(), invited("bo", :excavator).0, invited("cy", :excavator).0]
    for number in 10..13 {
      team[0].send(Server.layers.add("MIL27", number, Layer { title: "Pit" }))
    }

    simulate(only: [], () => {
      replies = tasks.map_index(3, i => {
        team[i].post_call(Server.layers.relate("MIL27", 10 + i, 10 + (i + 1) % 3))
      })

      expect replies.count(reply => reply.status() == 200) == 2
      expect replies.count(reply => reply.contains("above itself")) == 1
      expect saved_record(team[0]).sequence.relations().size == 4
    })
  })
}

test "of two excavators who each close half of a loop at once, the one who's told so has nothing saved" {
  play(() => {
    team = [mill_lane(), invited("bo", :excavator).0]
    team[0].send(Server.layers.unrelate("MIL27", 2, 3))
    pairs = [(2, 3), (3, 1)]
    simulate(only: [], () => {
      replies = tasks.map_index(2, i => {
        team[i].post_call(Server.layers.relate("MIL27", pairs[i].0, pairs[i].1))
      })

      winner = if replies[0].status() == 200 { 0 } else { 1 }
      expect replies[winner].status() == 200 and replies[1 - winner].contains("above itself")
      expect saved_record(team[0]).sequence == sequence_of([(1, 2), pairs[winner]])
    })
  })
}

test "a relation can be turned round once it's withdrawn, and that lasts through a restart" {
  play(() => {
    ann = mill_lane()
    ann.send(Server.layers.unrelate("MIL27", 2, 3))
    ann.send(Server.layers.relate("MIL27", 3, 2))
    kill()
    start([])
    expect saved_record(ann).sequence == sequence_of([(1, 2), (3, 2)])
  })
}

test "a correlation is journaled once, and withdrawing it leaves the record as it was" {
  play(() => {
    ann = two_trenches()
    before = saved_record(ann)
    ann.send(Server.layers.correlate("MIL27", 2, 12))
    correlated = ann.send(Server.records.workbench("MIL27"))
    expect correlated.record.sequence.correlations() == [(2, 12)] and correlated.has_changes
    expect anonymous().send(Server.editions.one("MIL27", 1)).record == before

    ann.send(Server.layers.correlate("MIL27", 12, 2))
    ann.send(Server.layers.uncorrelate("MIL27", 1, 11))
    kill()
    start([])
    expect ann.send(Server.records.workbench("MIL27")) == correlated

    ann.send(Server.layers.uncorrelate("MIL27", 12, 2))
    expect saved_record(ann) == before
    expect ann.send(Server.journal.page("MIL27", none)).entries[..2].map(entry => entry.text)
      == ["Withdrew that layer 12 is the same as 2", "Recorded that layer 2 is the same as 12"]
  })
}

test "whatever would put a deposit above itself is refused, and nothing is saved" {
  play(() => {
    ann = two_trenches()
    ann.send(Server.layers.correlate("MIL27", 2, 12))
    before = ann.send(Server.records.workbench("MIL27"))
    expect ann.send(Server.layers.correlate("MIL27", 2, 2)) fails e
      and e.message == "A layer can't be correlated with itself."
    expect ann.send(Server.layers.correlate("MIL27", 2, 9)) fails e
      and e.message == "There's no layer 9 in the record."

    loops = [
      (
        Server.layers.correlate("MIL27", 1, 3),
        "1 lies on 2, which lies on 3, which is the same as 1",
      ),
      (
        Server.layers.correlate("MIL27", 3, 11),
        "11 lies on 12, which is the same as 2, which lies on 3, which is the same as 11",
      ),
      (Server.layers.relate("MIL27", 2, 12), "2 lies on 12, which is the same as 2"),
      (
        Server.layers.relate("MIL27", 13, 1),
        "13 lies on 1, which lies on 2, which is the same as 12, which lies on 13",
      ),
      (
        Server.layers.add("MIL27", 4, Layer { title: "Pit" }, above: [13], below: [2]),
        "4 lies on 2, which is the same as 12, which lies on 13, which lies on 4",
      ),
    ]
    for (call, chain) in loops {
      expect ann.send(call) fails e and e.message.ends_with("above itself: {chain}.")
    }

    expect ann.send(Server.records.workbench("MIL27")) == before
    ann.send(Server.layers.correlate("MIL27", 1, 11))
    ann.send(Server.layers.correlate("MIL27", 3, 13))
    expect saved_record(ann).sequence.correlations().sorted() == [(1, 11), (2, 12), (3, 13)]
  })
}

test "of two saves at once that together put a deposit above itself, exactly one is made" {
  play(() => {
    team = [two_trenches(), invited("bo", :excavator).0]
    columns = [(1, 2), (2, 3), (11, 12), (12, 13)]
    saves = each(
      [
        (Server.layers.correlate("MIL27", 1, 13), sequence_of(columns, same: [(1, 13)])),
        (Server.layers.correlate("MIL27", 3, 11), sequence_of(columns, same: [(3, 11)])),
      ],
      [
        (Server.layers.correlate("MIL27", 2, 12), sequence_of(columns, same: [(2, 12)])),
        (Server.layers.relate("MIL27", 3, 11), sequence_of(columns + [(3, 11)])),
      ],
    )

    simulate(only: [], () => {
      replies = tasks.map_index(2, i => team[i].post_call(saves[i].0))
      winner = if replies[0].status() == 200 { 0 } else { 1 }
      expect replies[winner].status() == 200 and replies[1 - winner].contains("above itself")
      expect saved_record(team[0]).sequence == saves[winner].1
    })
  })
}

test "a correlated layer can't be removed" {
  play(() => {
    (ann, layer, number) = (mill_lane(), Layer { title: "Floor" }, each(21, 22))
    for new in [21, 22] { ann.send(Server.layers.add("MIL27", new, layer)) }
    ann.send(Server.layers.correlate("MIL27", 21, 22))
    removal = Server.layers.remove("MIL27", seen_layer(number, layer))
    expect ann.send(removal) fails e
      and e.message == "Layer {number} is still correlated with another. Withdraw that first."
    ann.send(Server.layers.uncorrelate("MIL27", 21, 22))
    ann.send(removal)
  })
}

test "a number isn't used twice, and a relation needs both its layers" {
  play(() => {
    ann = mill_lane()
    expect record_layer(ann, 2, "Pit") fails e
      and e.message == "Layer 2 is already recorded, as “Gravel”."
    expect ann.send(Server.layers.relate("MIL27", 3, 9)) fails e
      and e.message == "There's no layer 9 in the record."
  })
}

test "a withdrawal needs both its layers too" {
  play(() => {
    ann = mill_lane()
    for (a, b) in [(3, 9), (9, 3)] {
      for call in [
        Server.layers.unrelate("MIL27", a, b),
        Server.layers.uncorrelate("MIL27", a, b),
      ] {
        expect ann.send(call) fails e and e.message == "There's no layer 9 in the record."
      }
    }
  })
}

test "an edit or a removal from a screen that's out of date is refused" {
  play(() => {
    (ann, floor) = (mill_lane(), Layer { title: "Floor" })
    _ = ann.send(Server.layers.update("MIL27", 1, Edit.of(floor, Layer { title: "Mosaic" })))
    expect ann.send(Server.layers.update("MIL27", 1, Edit.of(floor, Layer {
      title: "Yard",
    }))) fails e and e.code == "changed_elsewhere"

    expect ann.send(Server.layers.remove("MIL27", seen_layer(1, floor))) fails e
      and e.code == "changed_elsewhere"
  })
}

test "a layer is only removed once nothing depends on it" {
  play(() => {
    ann = mill_lane()
    clay = seen_layer(3, Layer { title: "Clay" })
    expect ann.send(Server.layers.remove("MIL27", clay)) fails e and e.message.contains("still has")
    ann.send(Server.layers.unrelate("MIL27", 2, 3))
    ann.send(Server.layers.remove("MIL27", clay))
    expect saved_record(ann).layers.keys().sorted() == [1, 2]
  })
}

test "readers and visitors can't see or change a working record, or tell that there is one" {
  play(() => {
    (_, bo, code) = (mill_lane(), joined("bo"), each("MIL27", "NONE"))
    expect bo.send(Server.records.workbench(code)) fails e and e.kind is :forbidden
    expect bo.send(Server.layers.relate(code, 1, 3)) fails e and e.kind is :forbidden
    expect anonymous().send(Server.records.workbench(code)) fails e and e.kind is :signed_out
  })
}
