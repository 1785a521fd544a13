// What's true of all the saved rows together. A new server starts out so, and `State.rules` has
// every change prove that it stays so.
part of state

pub spec fn State.working_of(self, code: Str) -> WorkingRecord { working_in(@records.row(code)) }

pub spec fn State.record_of(self, code: Str) -> Record { record_in(@records.row(code)) }

pub spec fn State.rewordings_of(self, code: Str) -> Int { @sites.row(code)?.rewordings else 0 }

// None of the three counts ever falls, and each change to a record adds to the first.
pub spec fn State.revision_of(self, code: Str) -> Int {
  @journal.count_in(:under(code)) + @rewordings_of(code) + @editions.count_in(:under(code))
}

pub spec fn State.has_no_loop(self) -> Bool {
  every code: Text { @record_of(code).sequence.has_no_loop() }
}

pub spec fn State.has_sound_records(self) -> Bool {
  every code: Text { @record_of(code).is_sound() }
}

pub spec fn State.has_sound_editions(self) -> Bool {
  every key: (Text, Int) {
    if @editions.row(key) is some(edition) { edition.record.is_sound() }
  }
}

// So `latest_edition` names an edition that's there, and there's no later one.
pub spec fn State.has_no_gap(self) -> Bool {
  every key: (Text, Int) {
    (@editions.row(key) is not none) == (1 <= key.1 <= @editions.count_in(:under(key.0)))
  }
}

pub spec fn State.has_counted_all(self) -> Bool {
  (every code: Text { @working_of(code).has_counted(@record_of(code)) })
    and every key: (Text, Int) {
      if @editions.row(key) is some(edition) { @working_of(key.0).has_counted(edition.record) }
    }
}

// Editions are compared by number. So once a published find or conclusion has been removed, nothing
// may come to be taken for it.
pub spec fn State.revives_no_number(self, before: State) -> Bool {
  every key: (Text, Int) {
    if before.editions.row(key) is some(edition) {
      (was, now) = (before.record_of(key.0), @record_of(key.0))
      (every number, _ in edition.record.finds {
        was.finds.has(number) or not now.finds.has(number)
      })
        and every number, _ in edition.record.conclusions {
          was.conclusions.has(number) or not now.conclusions.has(number)
        }
    }
  }
}

pub spec fn State.only_adds_to_journal(self, before: State, author_id: Str) -> Bool {
  every key: (Text, Text) {
    identical(@journal.row(key), before.journal.row(key))
      or (before.journal.row(key) is none
        and @journal.row(key) is some(entry)
        and inside(entry).is_signed_by(author_id, before.names.row(author_id) else ""))
  }
}

// For a change to one excavation's working record.
pub proof fn following_keeps_count(before: State, after: State, code: Text) {
  require identical(after.editions, before.editions)
  require after.records.differs_only_at(before.records, code)
  require after.working_of(code).follows(before.working_of(code))
  claim if before.has_counted_all() { after.has_counted_all() and after.revives_no_number(before) }

  prove every other: Text { after.working_of(other).follows(before.working_of(other)) } by {
    cases other == code
  }
}

pub proof fn a_new_server_is_valid() {
  claim State {}.has_no_loop() and State {}.has_sound_records()
  claim State {}.has_sound_editions() and State {}.has_no_gap()
  claim State {}.has_counted_all()
}
