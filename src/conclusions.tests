import server/scenarios
import ../share/record { laid_by }
import ./helpers/excavations { mill_lane }
import ./helpers/work { saved_record, seen_conclusion }
import ./main { play }

test "a conclusion is revised and withdrawn, but not from a screen that's behind" with scenarios {
  play(() => {
    (ann, first, second) = (mill_lane(), laid_by(1, 60), laid_by(2, 90))
    expect ann.send(Server.conclusions.add("MIL27", laid_by(9, 60))) fails e and e.kind is :invalid
    ann.send(Server.conclusions.add("MIL27", first))
    _ = ann.send(Server.conclusions.update("MIL27", 1, Edit.of(first, second)))

    stale = seen_conclusion(1, first)
    expect ann.send(Server.conclusions.withdraw("MIL27", stale)) fails e
      and e.code == "changed_elsewhere"
    expect ann.send(Server.conclusions.update("MIL27", 1, Edit.of(first, laid_by(3, 10)))) fails e
      and e.code == "changed_elsewhere"
    expect saved_record(ann).conclusions.values() == [second]

    current = seen_conclusion(1, second)
    ann.send(Server.conclusions.withdraw("MIL27", current))
    expect saved_record(ann).conclusions.is_empty()
  })
}

test "a new conclusion doesn't take the number of one that was withdrawn" with scenarios {
  play(() => {
    (ann, conclusion) = (mill_lane(), laid_by(1, 60))
    for _ in 0..2 { ann.send(Server.conclusions.add("MIL27", conclusion)) }
    last = seen_conclusion(2, conclusion)
    ann.send(Server.conclusions.withdraw("MIL27", last))
    ann.send(Server.conclusions.add("MIL27", laid_by(2, 90)))
    expect saved_record(ann).conclusions.into_list() == [(1, conclusion), (3, laid_by(2, 90))]
  })
}
