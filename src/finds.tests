import tasks
import server/scenarios
import ../share/record { coin }
import ./helpers/excavations { mill_lane }
import ./helpers/users { invited, signed_in }
import ./helpers/work { remove_find, saved_record, seen_find }
import ./main { play }
import ./people
import ./records

with scenarios

test "finds that are saved at once each get a number, and none is given out twice" {
  play(() => {
    team = [mill_lane(), invited("bo", :excavator).0]
    _ = tasks.map_index(2, i => team[i].send(Server.finds.add("MIL27", coin(2, 100 + i))))
    finds = saved_record(team[0]).finds
    expect finds.values().map(find => find.year.number).sorted() == [100, 101]

    remove_find(team[0], 2)
    team[0].send(Server.finds.add("MIL27", coin(3, 50)))
    expect saved_record(team[0]).finds.keys().sorted() == [1, 3]
  })
}

test "a find needs a layer that's recorded, and a year that has come" {
  play(() => {
    ann = mill_lane()
    expect ann.send(Server.finds.add("MIL27", coin(9, 100))) fails e
      and e.message == "There's no layer 9 in the record."
    expect ann.send(Server.finds.add("MIL27", coin(1, 2028))) fails e
      and e.message == "AD 2028 hasn't happened yet."
    ann.send(Server.finds.add("MIL27", coin(1, 2027)))
    expect ann.send(Server.finds.update("MIL27", 1, Edit.of(coin(1, 2027), coin(1, 2700)))) fails e
      and e.message == "AD 2700 hasn't happened yet."
  })
}

test "a find that has been redated can't be edited or removed from a screen that's behind" {
  play(() => {
    (ann, seen) = (mill_lane(), coin(2, 100))
    ann.send(Server.finds.add("MIL27", seen))
    _ = ann.send(Server.finds.update("MIL27", 1, Edit.of(seen, coin(2, 270))))
    marking = Server.finds.update("MIL27", 1, Edit.of(seen, coin(2, 100, is_intrusive: true)))
    expect ann.send(marking) fails e and e.code == "changed_elsewhere"
    removing = Server.finds.remove("MIL27", seen_find(1, seen))
    expect ann.send(removing) fails e and e.code == "changed_elsewhere"
    expect saved_record(ann).finds.values() == [coin(2, 270)]
  })
}

test "a find is saved once, even if the server crashes or its disk fails" {
  play(() => {
    ann = mill_lane()
    same_call = ann.with_header("idempotency-key", "first-find")
    _ = simulate(() => same_call.post_call(Server.finds.add("MIL27", coin(2, 100))))
    same_call.send(Server.finds.add("MIL27", coin(2, 100)))
    expect saved_record(ann).finds.values() == [coin(2, 100)]
  })
}

test "an excavator who is disabled can't read, edit or remove the find that they recorded" {
  play(() => {
    (ann, (bo, bo_id), find) = (mill_lane(), invited("bo", :excavator), coin(2, 100))
    bo.send(Server.finds.add("MIL27", find))
    signed_in("admin").send(Server.people.set_disabled(bo_id, true))
    replies = [
      bo.post_call(Server.records.workbench("MIL27")),
      bo.post_call(Server.finds.update("MIL27", 1, Edit.of(find, coin(2, 270)))),
      bo.post_call(Server.finds.remove("MIL27", seen_find(1, find))),
    ]

    expect replies.all(reply => reply.status() == 401)
    expect saved_record(ann).finds.values() == [find]
  })
}
