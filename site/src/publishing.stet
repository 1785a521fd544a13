// The unpublished changes, and the city archaeologist's forms for an edition and its title.
import calls
import drafts
import editing { Draft }
import router
import storage
import ../../share/dating { DatedRecord }
import ../../share/excavation { Site }
import ../../src/editions { EditionNote }
import ../../src/records { Workbench }
import ../../src/review { Review }
import ../../src/sites
import ./changes_section { ChangesSection, SiteChanges }
import ./layout { Field, FormButtons }
import ./warnings { warning }

pub view Unpublished(
  code: Text,
  bench: Workbench,
  published: DatedRecord,
  dated: DatedRecord,
  may_publish: Bool,
) {
  live noted = noted_revision(code)

  if not bench.has_changes {
    <p class="empty">
      if bench.latest_edition == 0 {
        "There's nothing to publish yet."
      } else {
        "Nothing has changed since edition {bench.latest_edition}."
      }
    </p>
    return
  }
  if may_publish {
    <PublishForm code={code} bench={bench} noted={@noted}/>
  }
  <p class="lead">
    if bench.latest_edition == 0 {
      "This is what the first edition will hold."
    } else {
      "This is what readers will be told has changed since edition {bench.latest_edition}."
    }
  </p>
  <SiteChanges before={bench.published_site} after={bench.version.site}/>
  if published.record == dated.record {
    <p class="empty">"Only the excavation's name or summary has changed."</p>
  } else {
    <ChangesSection before={published} after={dated}/>
  }
}

// The revision that was shown when the note was begun, or at the last warning since. The note
// outlasts its form, a reload and a sign-out, so this is kept on the device too.
helper noted_revision(code: Text) {
  live kept = storage.slot("noted revision {code}", 0, area: :unsent)

  // Another tab may begin a note of its own.
  var in_this_tab: Int? = none
  pub live revision = @in_this_tab else @kept.value

  pub fn set(shown: Int) {
    @in_this_tab = shown
    @kept.set(shown)
  }
}

// The first press is stopped, and says so, if anything has been saved since the note was begun, or
// if a colleague's save has changed what's shown.
view PublishForm(code: Text, bench: Workbench, noted: noted_revision) {
  var note = Draft<EditionNote>.blank()
  live decision = calls.deciding_on(Review { begun_at: noted.revision, shown: bench.version })
  live unread = warning("changed_elsewhere", on.catch_up: noted.set(bench.version.revision))

  fn type_note(text: Str) {
    // The first letter begins the note. Typing on doesn't, or it would pass for having read what
    // was saved meanwhile.
    if @note.text().is_empty() { noted.set(bench.version.revision) }
    editing.enter(edit @note, text)
  }

  <form
    class="card publish"
    edits={edit @note}
    key={code}
    on.submit={
      number = await Server.editions.publish(code, @decision.seen, form) catch refusal {
        fail @unread.noticed(refusal)
      }
      router.push("/sites/{code}/editions/{number}?show=changes")
    }
  >
    <div>
      <label>
        "Note to readers"
        <textarea
          value={@note.text()}
          form-part={edit @note}
          on.input={type_note(value)}
          placeholder="What's new, and why it matters"
          required
        ></textarea>
      </label>
    </div>
    // A review means looking at other tabs, and each of those takes this form's place.
    <drafts.Autosave name="note to readers"/>
    <div class="row">
      <button class="primary">"Publish edition {bench.latest_edition + 1}"</button>
      <small class="muted">
        "Anyone will be able to read it, and it can never be changed or taken back."
      </small>
    </div>
  </form>
}

pub view SiteEditor(code: Text, site: Site, on.close) {
  var draft = Draft.of(site)

  <form
    edits={edit @draft}
    key={code}
    on.submit={
      await Server.sites.describe(code, form)
      on.close()
    }
  >
    <Field label="Name" value={edit @draft.name} required autofocus/>
    <label>"Summary" <textarea value={edit @draft.summary}></textarea></label>
    <p class="muted">"Readers will see this with the next edition."</p>
    <FormButtons submit="Save" on.cancel={on.close()}/>
  </form>
}
