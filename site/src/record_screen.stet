// The working record, where the team records what they dig.
import drafts
import icons { Icon }
import ../../share/changes
import ../../share/dating { DatedRecord }
import ../../share/sequence { LayerNumber }
import ../../src/account
import ../../src/editions
import ../../src/records { Workbench }
import ./conclusions_section { ConclusionsSection }
import ./editions_section { EditionsSection }
import ./finds_section { FindsSection }
import ./forms { Form }
import ./journal_section { JournalSection }
import ./layers_section { LayersSection }
import ./layout { Shell }
import ./parts { IconButton }
import ./publishing { Unpublished }
import ./record_dialog { RecordDialog }
import ./sections { Section, Sections }
import ./sequence_section { SequenceSection }

view RecordScreen(
  code: Text,
  edit show: Section = :sequence,
  edit layer: LayerNumber? = none,
) at "/sites/{code}/record" in Shell {
  live bench = await Server.records.workbench(code)
  live history = await Server.editions.list(code)
  live me = await Server.account.me()
  live is_in_charge = @me?.is_in_charge == true
  live site = @bench.version.site
  live published = DatedRecord(@bench.published)
  live dated = DatedRecord(@bench.record)
  live moved = changes.date_changes(@published, @dated)
  var open: Form? = none

  <title>"{@site.name}, working record"</title>
  <main class="flow excavation">
    <RecordHeader
      code={code}
      bench={@bench}
      is_in_charge={@is_in_charge}
      layer={@layer}
      show={edit @show}
      on.open={@open = value}
    />
    <Sections offered={Section.all} chosen={edit @show} moved={@moved.size}>
      match @show {
        :sequence => <SequenceSection
          dated={@dated}
          before={@published}
          changes={@moved}
          compared_with={@bench.latest_edition}
          summary={@site.summary}
          layer={edit @layer}
          may_edit={true}
          on.open={@open = value}
        />
        :changes => <Unpublished
          code={code}
          bench={@bench}
          published={@published}
          dated={@dated}
          may_publish={@is_in_charge}
        />
        :conclusions => <ConclusionsSection dated={@dated} may_edit={true} on.open={@open = value}/>
        :layers => <LayersSection dated={@dated} name="{code}-working-record"/>
        :finds => <FindsSection dated={@dated} may_edit={true} on.open={@open = value}/>
        :editions => <EditionsSection code={code} history={@history} current={none}/>
        :journal => <JournalSection code={code}/>
      }
    </Sections>
    // Shows a note to readers that's been begun, while its form isn't on the screen.
    <drafts.UnsavedDrafts/>
    if @open is some(open) {
      <RecordDialog
        code={code}
        site={@site}
        dated={@dated}
        departures={@bench.departures}
        next_layer={@bench.next_layer}
        open={open}
        on.show_layer={(@open, @show, @layer) = (none, :sequence, value)}
        on.close={@open = none}
      />
    }
  </main>
}

// A new find is offered for `layer`, which is the one that's chosen.
view RecordHeader(
  code: Str,
  bench: Workbench,
  is_in_charge: Bool,
  layer: LayerNumber?,
  edit show: Section,
  on.open: Form,
) {
  // If it has left its number, another layer could take that while the form is open.
  live offered = if layer is some(number) and bench.record.layers.has(number) {
    layer
  } else {
    none
  }

  <header>
    <hgroup>
      <p class="eyebrow">"{code} · Working record"</p>
      <h1>{bench.version.site.name}</h1>
      <p>
        if bench.latest_edition == 0 {
          "Only the team can see this until it's published"
        } else if bench.has_changes {
          "Has changes since edition {bench.latest_edition}, which only the team can see"
        } else {
          "The same as edition {bench.latest_edition}"
        }
      </p>
    </hgroup>
    <div class="row">
      if is_in_charge {
        <IconButton
          icon={icons.pencil}
          label="Edit the name and summary"
          on.click={on.open(:site)}
        />
        if bench.has_changes and @show is not :changes {
          <button class="wide-only" on.click={@show = :changes}>
            <Icon name={icons.book_open}/>"Review and publish"
          </button>
        }
      }
      <button on.click={on.open(:new_layer(none))}><Icon name={icons.plus}/>"Add layer"</button>
      if not bench.record.layers.is_empty() {
        <button class.primary={@show is not :changes} on.click={on.open(:new_find(@offered))}>
          <Icon name={icons.coins}/>"Record a find"
        </button>
      }
    </div>
  </header>
}
