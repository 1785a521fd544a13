import calls { Edit }
import tasks
import server/scenarios { anonymous, kill, start }
import ../share/record { Layer, coin, laid_by }
import ./conclusions
import ./finds
import ./helpers/excavations { mill_lane }
import ./helpers/users { invited, signed_in }
import ./helpers/work { publish_now, publishing, saved_record }
import ./layers
import ./main { play }
import ./sites

with scenarios

test "an edition stays as it was published, whatever happens to the working record" {
  play(() => {
    (ann, admin) = (mill_lane(), signed_in("admin"))
    expect anonymous().send(Server.editions.one("MIL27", 1)) fails e and e.kind is :not_found
    as_published = saved_record(ann)
    expect publish_now(admin) == 1

    ann.send(Server.finds.add("MIL27", coin(2, 100)))
    renaming = Edit.of(Site { name: "Mill Lane" }, Site { name: "The mint" })
    _ = admin.send(Server.sites.describe("MIL27", renaming))
    kill()
    start([])
    edition = anonymous().send(Server.editions.one("MIL27", 1))
    expect edition.record == as_published and edition.site.name == "Mill Lane"
    expect anonymous().send(Server.sites.list()).map(listed => listed.site.name) == ["Mill Lane"]
  })
}

test "each edition counts what changed since the one before" {
  play(() => {
    (ann, admin) = (mill_lane(), signed_in("admin"))
    ann.send(Server.finds.add("MIL27", coin(3, 50)))
    ann.send(Server.conclusions.add("MIL27", laid_by(1, 60)))
    ann.send(Server.conclusions.add("MIL27", laid_by(1, 10)))
    _ = publish_now(admin)
    ann.send(Server.finds.add("MIL27", coin(2, 100)))
    _ = publish_now(admin)
    listed = anonymous().send(Server.editions.list("MIL27"))
    expect listed.map(it => (it.number, it.changed_dates, it.overturned)) == [(2, 2, 1), (1, 0, 1)]
  })
}

test "a find that's saved after the review isn't published unread" {
  play(() => {
    (ann, admin) = (mill_lane(), signed_in("admin"))
    reviewed = publishing(admin)
    ann.send(Server.finds.add("MIL27", coin(2, 100)))
    expect admin.send(reviewed) fails e and e.message.contains("changed since you reviewed it")
    expect anonymous().send(Server.editions.list("MIL27")).is_empty()
  })
}

test "a name that's changed after the review isn't published unread" {
  play(() => {
    (_, admin) = (mill_lane(), signed_in("admin"))
    reviewed = publishing(admin)
    renaming = Edit.of(Site { name: "Mill Lane" }, Site { name: "The mint" })
    _ = invited("cy", :archaeologist).0.send(Server.sites.describe("MIL27", renaming))
    expect admin.send(reviewed) fails e and e.message.contains("changed since you reviewed it")
    expect anonymous().send(Server.sites.list()).is_empty()
  })
}

test "each excavation numbers its own editions, even if one's code begins with another's" {
  play(() => {
    (_, admin) = (mill_lane(), signed_in("admin"))
    admin.send(Server.sites.open("MIL2", Site { name: "Milk Street" }))
    expect publish_now(admin) == 1
    for number in 1..=2 {
      admin.send(Server.layers.add("MIL2", number, Layer { title: "Floor" }))
      expect publish_now(admin, "MIL2") == number
    }

    listed = anonymous().send(Server.sites.list())
    expect listed.map(it => (it.code, it.latest?.number)) == [("MIL2", 2), ("MIL27", 1)]
  })
}

test "two city archaeologists who publish at once make one edition" {
  play(() => {
    (_, both) = (mill_lane(), [signed_in("admin"), invited("cy", :archaeologist).0])
    call = publishing(both[0])
    replies = tasks.map_index(2, i => both[i].post_call(call))
    expect replies.count(reply => reply.contains("Nothing has changed since edition 1.")) == 1
    expect anonymous().send(Server.editions.list("MIL27")).size == 1
  })
}

test "an excavator can't publish, and nobody can publish an empty record" {
  play(() => {
    (ann, admin) = (mill_lane(), signed_in("admin"))
    expect publish_now(ann) fails e and e.kind is :forbidden
    admin.send(Server.sites.open("NEW27", Site { name: "New Street" }))
    expect publish_now(admin, "NEW27") fails e
      and e.message == "There are no layers to publish yet."
  })
}
