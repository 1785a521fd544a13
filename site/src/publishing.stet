// The unpublished changes, and the city archaeologist's forms for an edition and its title.
import calls
import drafts
import editing { Draft }
import router
import ../../share/dating { DatedRecord }
import ../../share/excavation { Site }
import ../../src/editions { EditionNote }
import ../../src/records { Workbench }
import ../../src/sites
import ./changes_section { ChangesSection, SiteChanges }
import ./layout { Field, FormButtons }

pub view Unpublished(
  code: Text,
  bench: Workbench,
  published: DatedRecord,
  dated: DatedRecord,
  may_publish: Bool,
) {
  if not bench.has_changes {
    <p class="empty">
      if bench.latest_edition == 0 {
        "There's nothing to publish yet."
      } else {
        "Nothing has changed since edition {bench.latest_edition}."
      }
    </p>
    return
  }
  if may_publish { <PublishForm code={code} bench={bench}/> }
  <p class="lead">
    if bench.latest_edition == 0 {
      "This is what the first edition will hold."
    } else {
      "This is what readers will be told has changed since edition {bench.latest_edition}."
    }
  </p>
  <SiteChanges before={bench.published_site} after={bench.version.site}/>
  if published.record == dated.record {
    <p class="empty">"Only the excavation's name or summary has changed."</p>
  } else {
    <ChangesSection before={published} after={dated}/>
  }
}

// If a colleague's save has changed what's shown, the first press is stopped and says so.
view PublishForm(code: Text, bench: Workbench) {
  var note = Draft<EditionNote>.blank()
  live decision = calls.deciding_on(bench.version)

  <form
    class="card publish"
    edits={edit @note}
    key={code}
    on.submit={
      number = await Server.editions.publish(code, @decision.seen, form)
      router.push("/sites/{code}/editions/{number}?show=changes")
    }
  >
    <div>
      <label>
        "Note to readers"
        <textarea
          value={edit @note}
          placeholder="What's new, and why it matters"
          required
        ></textarea>
      </label>
    </div>
    // A review means looking at other tabs, and each of those takes this form's place.
    <drafts.Autosave name="note to readers"/>
    <div class="row">
      <button class="primary">"Publish edition {bench.latest_edition + 1}"</button>
      <small class="muted">
        "Anyone will be able to read it, and it can never be changed or taken back."
      </small>
    </div>
  </form>
}

pub view SiteEditor(code: Text, site: Site, on.close) {
  var draft = Draft.of(site)

  <form
    edits={edit @draft}
    key={code}
    on.submit={
      await Server.sites.describe(code, form)
      on.close()
    }
  >
    <Field label="Name" value={edit @draft.name} required autofocus/>
    <label>"Summary" <textarea value={edit @draft.summary}></textarea></label>
    <p class="muted">"Readers will see this with the next edition."</p>
    <FormButtons submit="Save" on.cancel={on.close()}/>
  </form>
}
