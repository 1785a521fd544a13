// A reader marks the edition that their own work cites, and is told what has changed since.
import server/backend { Tx, User }
import ../share/changes
import ../share/dating { DatedRecord }
import ./access
import ./state { State }

// The counts compare the cited edition with the latest. A conclusion that's counted as overturned
// isn't also counted as withdrawn.
pub data Citation {
  key code: Text,
  number: Int,
  latest: Int,
  changed_dates: Int,
  overturned: Int,
  removed_layers: Int,
  withdrawn: Int,
}

export query mine(user: User?, db: State) -> List<Citation> by anyone {
  claim if succeeds {
    every citation in result {
      user is some(member) and db.citations.row((member.id, citation.code)) == citation.number
    }
  }

  access.citations(db, user).map((code, number) => {
    latest = db.latest_edition(code)
    before = DatedRecord(access.edition(db, code, number).record)
    after = DatedRecord(access.edition(db, code, latest).record)
    compared(code, number, latest, before, after)
  })
}

fn compared(
  code: Str,
  number: Int,
  latest: Int,
  before: DatedRecord,
  after: DatedRecord,
) -> Citation {
  // A reader whose counts are all zero still has every layer, date and conclusion that they cite.
  claim if result.changed_dates == 0
      and result.overturned == 0
      and result.removed_layers == 0
      and result.withdrawn == 0 {
    (every layer, _ in before.record.layers {
      after.record.layers.has(layer) and after.year_of(layer) == before.year_of(layer)
    }) and every cited, _ in before.record.conclusions { after.record.conclusions.has(cited) }
  }

  overturned = changes.overturned(before, after)
  Citation {
    code,
    number,
    latest,
    changed_dates: changes.date_changes(before, after).size,
    overturned: overturned.size,
    removed_layers: before.record.layers.count((layer, _) => not after.record.layers.has(layer)),
    withdrawn: before.record.conclusions.count((cited, _) => {
      not after.record.conclusions.has(cited) and not overturned.has(cited)
    }),
  }
}

// This takes the place of any other edition of the same excavation.
export mutation cite(_: User, edit db: State, edit tx: Tx, code: Text, number: Int) {
  _ = access.edition(db, code, number)
  db.citations.put((tx.user_id, code), number)
}

export mutation forget(_: User, edit db: State, edit tx: Tx, code: Text) {
  db.citations.remove((tx.user_id, code))
}
