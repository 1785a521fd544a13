import server/scenarios { anonymous }
import ./editions
import ./helpers/excavations { with_sample }
import ./helpers/users { invited }
import ./main { play }

test "the sample is loaded once, and only by a city archaeologist" with scenarios {
  play(() => {
    expect invited("ann", :excavator).0.send(Server.sample.load()) fails e and e.kind is :forbidden
    expect with_sample().send(Server.sample.load()) fails e
      and e.message == "The sample excavation is already here."

    // The new coin moves 108 and 109, the bottle 112, and the burrow 110, 116, 117 and 118.
    listed = anonymous().send(Server.editions.list("SAMPLE"))
    expect listed.map(it => (it.number, it.changed_dates, it.overturned)) == [(2, 7, 1), (1, 0, 1)]
  })
}
