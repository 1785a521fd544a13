// A published edition, which anyone can read.
import icons { Icon }
import ../../share/changes
import ../../share/dating { DatedRecord }
import ../../share/sequence { LayerNumber }
import ../../src/account
import ../../src/citations
import ../../src/editions { Published, Summary }
import ./changes_section { ChangesSection, SiteChanges }
import ./citing { CiteButton }
import ./conclusions_section { ConclusionsSection }
import ./editions_section { EditionsSection }
import ./finds_section { FindsSection }
import ./layers_section { LayersSection }
import ./layout { Shell }
import ./parts { day_of }
import ./sections { Section, Sections }
import ./sequence_section { SequenceSection }

// `since` is the edition to compare this one with, if not the one before.
view EditionScreen(
  code: Text,
  number: Int,
  since: Int? = none,
  edit show: Section = :sequence,
  edit layer: LayerNumber? = none,
) at "/sites/{code}/editions/{number}" in Shell {
  live edition = await Server.editions.one(code, number)
  live earlier = await Server.editions.one(code, compared_with(number, since))
  live history = await Server.editions.list(code)
  live me = await Server.account.me()
  live cited = await Server.citations.mine()
  live before = DatedRecord(@earlier.record)
  live dated = DatedRecord(@edition.record)
  live moved = changes.date_changes(@before, @dated)

  <title>"{@edition.site.name}, edition {number}"</title>
  <main class="flow excavation">
    <header>
      <hgroup>
        <p class="eyebrow">"{code} · Edition {number}"</p>
        <h1>{@edition.site.name}</h1>
        <p>"Published {day_of(@edition.summary.published)} by {@edition.summary.publisher}"</p>
      </hgroup>
      <div class="row">
        if @me is not none {
          <CiteButton code={code} number={number} cited={@cited}/>
        }
        if @me?.may_record == true {
          <a class="button" href="/sites/{code}/record">
            <Icon name={icons.shovel}/>"Working record"
          </a>
        }
      </div>
    </header>
    if @history.first() is some(latest) and latest.number > number {
      <Superseded code={code} number={number} latest={latest}/>
    }
    <Sections
      offered={Section.all.filter(it => it is not :journal)}
      chosen={edit @show}
      moved={@moved.size}
    >
      match @show {
        :sequence => <SequenceSection
          dated={@dated}
          before={@before}
          changes={@moved}
          compared_with={@earlier.summary.number}
          summary={@edition.site.summary}
          layer={edit @layer}
        />
        :changes => {
          <Preface edition={@edition} since={@earlier.summary.number}/>
          if number > 1 {
            <SiteChanges before={@earlier.site} after={@edition.site}/>
            <ChangesSection before={@before} after={@dated}/>
          }
        }
        :conclusions => <ConclusionsSection dated={@dated}/>
        :layers => <LayersSection dated={@dated} name="{code}-edition-{number}"/>
        :finds => <FindsSection dated={@dated}/>
        :editions => <EditionsSection code={code} history={@history} current={number}/>
        :journal => <p class="empty">
          "The journal is part of the working record, and isn't published."
        </p>
      }
    </Sections>
  </main>
}

// The first edition is compared with itself, which shows no changes.
fn compared_with(number: Int, since: Int?) -> Int {
  if number <= 1 { 1 } else { (since else number).clamp(1, number - 1) }
}

view Superseded(code: Str, number: Int, latest: Summary) {
  <p class="alert warning">
    <span>
      "Edition {latest.number} has replaced this one. "
      <a href="/sites/{code}/editions/{latest.number}?show=changes&since={number}">
        "See what has changed since"
      </a>
    </span>
  </p>
}

view Preface(edition: Published, since: Int) {
  live number = edition.summary.number

  <blockquote class="lead prose">{edition.summary.note}</blockquote>
  if @number == 1 {
    <p class="empty">"This is the first edition, so there's nothing to compare it with."</p>
  } else {
    <p class="row compared-with">
      <span class="muted">"Compared with"</span>
      for other in reverse 1..@number {
        <a
          class="button small"
          href="?show=changes&since={other}"
          aria-current={if other == since { "true" }}
        >
          "Edition {other}"
        </a>
      }
    </p>
  }
}
