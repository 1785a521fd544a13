import tasks
import test_tabs
import server/scenarios { anonymous, checkpoint }
import ./helpers/users { id_of, invited, mailed_code, signed_in }
import ./main { play }
import ./reset

test "a city archaeologist invites another, demotes them, and disables them"
    with scenarios, test_tabs {
  play(() => {
    (office, since) = (signed_in("admin").open_tab("/account"), checkpoint())
    office.click("People")
    office.type("Their name", "ann")
    office.type("Their email", "ann@example.com")
    office.type("Their role", "archaeologist")
    office.click("Invite")
    anonymous().send(Server.reset.set_password(mailed_code("ann", since), "a-password"))

    ann = signed_in("ann")
    expect ann.send(Server.people.list()).size == 2
    office.click("Change ann@example.com")
    office.click("Make reader")
    expect ann.send(Server.people.list()) fails e and e.kind is :forbidden
    office.click("Change ann@example.com")
    office.click("Disable")
    expect ann.send(Server.people.list()) fails e and e.kind is :signed_out
  })
}

test "an excavator can't see or change anyone's account" with scenarios {
  play(() => {
    ((ann, ann_id), (_, bo_id)) = (invited("ann", :excavator), invited("bo"))
    inviting = Server.people.invite("cy", "cy@example.com", :reader)
    expect ann.send(inviting) fails e and e.kind is :forbidden
    expect ann.send(Server.people.list()) fails e and e.kind is :forbidden
    expect ann.send(Server.people.set_disabled(bo_id, true)) fails e and e.kind is :forbidden
    promoting = Server.people.set_role(ann_id, :archaeologist)
    expect ann.send(promoting) fails e and e.kind is :forbidden
  })
}

test "a city archaeologist can disable another, even the first, but not themselves" with scenarios {
  play(() => {
    ((ann, ann_id), first) = (invited("ann", :archaeologist), signed_in("admin"))
    ann.send(Server.people.set_disabled(id_of(ann, "admin"), true))
    expect first.send(Server.people.list()) fails e and e.kind is :signed_out
    expect ann.send(Server.people.set_disabled(ann_id, true)) fails e and e.kind is :forbidden
  })
}

test "two city archaeologists who demote each other at once leave one in charge" with scenarios {
  play(() => {
    both = [invited("ann", :archaeologist), invited("bo", :archaeologist)]
    simulate(only: [], () => {
      replies =
        tasks.map_index(2, i => both[i].0.post_call(Server.people.set_role(both[1 - i].1, :reader)))
      expect replies.map(reply => reply.status()).sorted() == [200, 403]
    })
  })
}
