// The first screen, which lists the city's excavations.
import icons { Icon }
import router
import widgets/dialog
import ../../share/excavation { Site, SiteCode }
import ../../src/account
import ../../src/citations { Citation }
import ../../src/sample
import ../../src/sites { ListedSite }
import ./citing { CitationNews }
import ./layout { Field, FormButtons, Shell }
import ./parts { ChangeBadges, day_of, extent_of }
import ./soil_picture { SoilPicture }

view Home() at "/" in Shell {
  live me = await Server.account.me()
  live listed = await Server.sites.list()
  live cited = await Server.citations.mine()
  var is_opening = false

  <main class="flow">
    <div class="masthead">
      <div class="stack">
        <h1>"The city's excavations"</h1>
        <p class="lead muted">
          "A coin sealed beneath a floor means that the floor can't be older than the coin. See how early each layer can be, what says so, and what has changed since the last edition."
        </p>
        if @me?.is_in_charge == true {
          <div>
            <button class="primary" on.click={@is_opening = true}>
              <Icon name={icons.plus}/>"New excavation"
            </button>
          </div>
        }
      </div>
      <SoilPicture/>
    </div>
    if @listed.is_empty() {
      <div class="empty">
        <p>"Nothing has been published yet."</p>
        if @me?.is_in_charge == true { <LoadSampleButton/> }
      </div>
    }
    <div class="site-cards">
      for entry in @listed {
        <SiteCard entry={entry} cited={@cited} may_record={@me?.may_record == true}/>
      }
    </div>
    if @is_opening { <NewSiteDialog on.close={@is_opening = false}/> }
  </main>
}

view SiteCard(entry: ListedSite, cited: List<Citation>, may_record: Bool) {
  <article class="card stack site-card">
    <hgroup>
      <p class="eyebrow">{entry.code}</p>
      <h2>{entry.site.name}</h2>
    </hgroup>
    if not entry.site.summary.is_blank() { <p class="prose">{entry.site.summary}</p> }
    if entry.latest is some(latest) {
      <p class="muted">
        "Edition {latest.number}, {day_of(latest.published)} · {extent_of(latest)}"
      </p>
      <ChangeBadges summary={latest}/>
    } else {
      <p class="muted">"Not published yet."</p>
    }
    for citation in cited if citation.code == entry.code { <CitationNews citation={citation}/> }
    <div class="row">
      if entry.latest is some(latest) {
        <a class="button" href="/sites/{entry.code}/editions/{latest.number}">
          "Read edition {latest.number}"
        </a>
      }
      if may_record {
        <a class="button" href="/sites/{entry.code}/record">
          <Icon name={icons.shovel}/>"Working record"
        </a>
      }
    </div>
  </article>
}

view LoadSampleButton() {
  fn load() {
    detail = "It's invented. It will be public at once, and it can never be removed."
    if await dialog.confirm(
      "Load the sample excavation?",
      detail: detail,
      accept: "Load it",
      is_destructive: true,
    ) {
      code = await Server.sample.load()
      router.push("/sites/{code}/editions/2")
    }
  }

  <button on.click={await load()}>"Load a sample excavation"</button>
}

view NewSiteDialog(on.close) {
  action open(code: SiteCode, site: Site) {
    skip if running

    await Server.sites.open(code, site)
    router.push("/sites/{code}/record")
  }

  <dialog.AlertDialog aria-label="New excavation" on.close={on.close()}>
    <h2>"New excavation"</h2>
    <form on.submit={open(form)}>
      <Field label="Name" name="name" required autofocus/>
      <Field
        label="Site code"
        name="code"
        placeholder="CHP27"
        autocapitalize="characters"
        required
      />
      <label>"Summary" <textarea name="summary"></textarea></label>
      <p class="muted">"Readers won't see it until you publish its first edition."</p>
      <FormButtons submit="Open excavation" on.cancel={on.close()}/>
    </form>
  </dialog.AlertDialog>
}
