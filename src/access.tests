import calls { Edit }
import server/access_test { Customer }
import server/scenarios { TestClient, anonymous }
import server/two_worlds
import ../share/excavation { Site }
import ../share/record { Layer, LayerKind, coin, laid_by }
import ./citations
import ./conclusions
import ./finds
import ./helpers/excavations { mill_lane }
import ./helpers/users { invited, joined, signed_in }
import ./helpers/work { publish_now, seen_conclusion, seen_find, seen_layer }
import ./layers
import ./main { play }
import ./people
import ./sites

// This fails if a user can see or change what's another's, or use what's only for staff. It finds
// each export by itself, and what the app is meant to share is listed here.
test "each route keeps users apart" with scenarios {
  set_time_limit(5m)
  access_test.run(play, set_up_users, [
    :shared("/_calls/account/join"),
    :shared("/_calls/reset/*"),
    :shared("/_calls/sites/list"),
    :shared("/_calls/editions/list"),
    :shared("/_calls/editions/one"),
    :shared_input("POST /_calls/citations/cite", "code"),  // Anyone may cite any edition.
  ])
}

// The test above lets a `:shared` route send anything. This one plays a scene twice, changing only
// a secret, and fails if any route then sends an outsider something different.
test "only a city archaeologist can tell what a member's email address is" with scenarios {
  set_time_limit(5m)
  two_worlds.run(play, worlds => {
    (admin, (bo, _)) = (signed_in("admin"), invited("bo"))
    _ = worlds.secretly_either(
      owner: admin,
      outsiders: [bo, anonymous()],
      () => admin.post_call(Server.people.invite("Ann", "ann@example.com", :reader)),
      () => admin.post_call(Server.people.invite("Ann", "amy@example.com", :reader)),
    )
    try_to_edit([bo, anonymous()])
  })
}

test "readers can't tell what's been found since the last edition, or what's being dug"
    with scenarios {
  set_time_limit(5m)
  two_worlds.run(play, worlds => {
    (ann, admin, bo) = (mill_lane(), signed_in("admin"), joined("bo"))
    ann.send(Server.finds.add("MIL27", coin(2, 100)))
    ann.send(Server.conclusions.add("MIL27", laid_by(1, 200)))
    _ = publish_now(admin)
    _ = worlds.secretly(owner: admin, outsiders: [bo, anonymous()], () => {
      admin.send(Server.sites.open("GOLD27", Site { name: "Hoard Field" }))
      _ = admin.send(
        Server.sites.describe(
          "MIL27",
          Edit.of(Site { name: "Mill Lane" }, Site { name: "The mint" }),
        )
      )
      _ = admin.send(
        Server.conclusions.update("MIL27", 1, Edit.of(laid_by(1, 200), laid_by(1, 400)))
      )
      admin.post_call(Server.finds.update("MIL27", 1, Edit.of(coin(2, 100), coin(2, 350))))
    })

    try_to_edit([bo, anonymous()])
  })
}

test "someone who has left the team can't tell how the work went on" with scenarios {
  set_time_limit(5m)
  two_worlds.run(play, worlds => {
    (_, admin, (bo, bo_id)) = (mill_lane(), signed_in("admin"), invited("bo", :excavator))
    bo.send(Server.finds.add("MIL27", coin(3, 100)))
    _ = publish_now(admin)
    bo.send(Server.citations.cite("MIL27", 1))
    admin.send(Server.people.set_role(bo_id, :reader))
    _ = worlds.secretly(owner: admin, outsiders: [bo], () => {
      admin.send(Server.layers.unrelate("MIL27", 2, 3))
      admin.send(Server.layers.correlate("MIL27", 1, 3))
      admin.send(Server.sites.open("ABB27", Site { name: "Abbey Yard", summary: "A hoard" }))
      admin.send(Server.layers.add("ABB27", 1, Layer { title: "Pit" }))
      admin.post_call(Server.finds.add("ABB27", coin(1, 410)))
    })

    _ = bo.post_call(Server.citations.cite("ABB27", 1))
    _ = bo.post_call(Server.people.withdraw(bo_id))
    try_to_edit([bo])
  })
}

// The test can't make these calls up. No refusal may tell whether what's sent is out of date.
fn try_to_edit(outsiders: [TestClient]) {
  (find, conclusion, layer) = (coin(2, 100), laid_by(1, 200), Layer { title: "Floor" })
  for outsider in outsiders {
    _ = outsider.post_call(Server.finds.add("MIL27", find))
    _ = outsider.post_call(Server.finds.update("MIL27", 1, Edit.of(find, coin(2, 1))))
    _ = outsider.post_call(Server.finds.remove("MIL27", seen_find(1, find)))
    _ = outsider.post_call(Server.conclusions.add("MIL27", conclusion))
    _ = outsider.post_call(
      Server.conclusions.update("MIL27", 1, Edit.of(conclusion, laid_by(1, 1)))
    )
    _ = outsider.post_call(Server.conclusions.withdraw("MIL27", seen_conclusion(1, conclusion)))
    _ = outsider.post_call(Server.layers.add("MIL27", 1, layer))
    _ = outsider.post_call(Server.layers.relate("MIL27", 3, 1))
    _ = outsider.post_call(Server.layers.unrelate("MIL27", 2, 3))
    _ = outsider.post_call(Server.layers.correlate("MIL27", 3, 1))
    _ = outsider.post_call(Server.layers.uncorrelate("MIL27", 3, 1))
    seen = seen_layer(1, layer)
    _ = outsider.post_call(Server.layers.correct_number("MIL27", seen, 2))
    _ = outsider.post_call(Server.layers.remove("MIL27", seen))
  }
}

const only_for_archaeologists: List<Text> = [
  "/_calls/people/*", "/_calls/sites/open", "/_calls/sites/describe", "/_calls/editions/publish",
  "/_calls/sample/*",
]

const only_for_team: List<Text> = [
  "/_calls/records/*", "/_calls/journal/*", "/_calls/layers/*", "/_calls/finds/*",
  "/_calls/conclusions/*",
]

// This is called for each of two users, on one server. If the test can't make an export work, it
// prints a line to add here, and a release waits for that.
fn set_up_users(name: Str) -> Customer {
  (user, signed_out, admin) = (joined(name), joined("old-{name}"), signed_in("admin"))
  expect signed_out.post("/_calls/sign_out", "").status() == 204
  ((digger, _), (leaver, leaver_id)) =
    (invited("digger-{name}", :excavator), invited("left-{name}", :excavator))
  work_on_a_site(admin, name)
  for member in [copy user, copy leaver] {
    member.send(Server.citations.cite(name.upper_ascii(), 1))
  }

  Customer {
    people: [user],
    staff: [copy admin, copy digger],  // They may see every excavation.
    staff_only: only_for_team + only_for_archaeologists,
    refused: [(signed_out, "/_calls/account/my_name"), (digger, only_for_archaeologists.join(" "))],
    leavers: [(leaver, admin.new_call(Server.people.set_disabled(leaver_id, true)))],
  }
}

// Makes the calls that the test can't make up, since it doesn't know how a year is written.
fn work_on_a_site(admin: TestClient, name: Str) {
  code = name.upper_ascii()
  admin.send(Server.sites.open(code, Site { name }))
  layer = Layer { title: "{name}'s floor" }
  for number in 1..=4 { admin.send(Server.layers.add(code, number, layer)) }
  admin.send(Server.layers.add(code, 5, layer, above: [1, 2], below: [3, 4]))
  admin.send(Server.layers.correlate(code, 1, 2))
  var saved = copy layer
  for kind in LayerKind.all.reversed() {
    saved = admin.send(Server.layers.update(code, 5, Edit.of(saved, Layer { ..saved, kind })))
  }

  admin.send(Server.layers.correct_number(code, seen_layer(4, layer), 6))
  admin.send(Server.finds.add(code, coin(1, 100)))
  _ = admin.send(Server.finds.update(code, 1, Edit.of(coin(1, 100), coin(1, 200))))
  admin.send(Server.conclusions.add(code, laid_by(1, 100)))
  _ = admin.send(Server.conclusions.update(code, 1, Edit.of(laid_by(1, 100), laid_by(1, 200))))
  _ = publish_now(admin, code)
}
