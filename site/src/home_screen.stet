// The first screen, which lists the city's excavations.
import icons { Icon }
import widgets/dialog
import ../../src/account
import ../../src/sites { ListedSite }
import ./layout { Field, FormButtons, Shell }

view Home() at "/" in Shell {
  live me = await Server.account.me()
  live listed = await Server.sites.list()
  var is_opening = false

  <main class="flow">
    <header class="masthead">
      <hgroup>
        <h1>"The city's excavations"</h1>
        <p>
          "A coin sealed beneath a floor means that the floor can't be older than the coin. See how early each layer can be, what says so, and what has changed since the last edition."
        </p>
      </hgroup>
      if @me?.is_in_charge == true {
        <button class="primary" on.click={@is_opening = true}>
          <Icon name={icons.plus}/>"New excavation"
        </button>
      }
    </header>
    if @listed.is_empty() { <p class="empty">"Nothing has been published yet."</p> }
    <div class="site-cards">
      for entry in @listed { <SiteCard entry={entry}/> }
    </div>
    if @is_opening { <NewSiteDialog on.close={@is_opening = false}/> }
  </main>
}

view SiteCard(entry: ListedSite) {
  <article class="card stack site-card">
    <h2>{entry.site.name}</h2>
    <p class="muted">{entry.site.summary}</p>
  </article>
}

view NewSiteDialog(on.close) {
  <dialog.AlertDialog aria-label="New excavation" on.close={on.close()}>
    <h2>"New excavation"</h2>
    <form
      on.submit={
        await Server.sites.open(form)
        on.close()
      }
    >
      <Field label="Name" name="name" required autofocus/>
      <Field
        label="Site code"
        name="code"
        placeholder="CHP27"
        autocapitalize="characters"
        required
      />
      <label>"Summary" <textarea name="summary"></textarea></label>
      <p class="muted">"Readers won't see it until you publish its first edition."</p>
      <FormButtons submit="Open excavation" on.cancel={on.close()}/>
    </form>
  </dialog.AlertDialog>
}
