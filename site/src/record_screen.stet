// The working record, where the team records what they dig.
import icons { Icon }
import ../../share/changes
import ../../share/dating { DatedRecord }
import ../../share/sequence { LayerNumber }
import ../../src/editions
import ../../src/records
import ./changes_section { ChangesSection }
import ./conclusions_section { ConclusionsSection }
import ./editions_section { EditionsSection }
import ./finds_section { FindsSection }
import ./forms { Form }
import ./layers_section { LayersSection }
import ./layout { Shell }
import ./record_dialog { RecordDialog }
import ./sections { Section, Sections }
import ./sequence_section { SequenceSection }

view RecordScreen(
  code: Text,
  edit show: Section = :sequence,
  edit layer: LayerNumber? = none,
) at "/sites/{code}/record" in Shell {
  live bench = await Server.records.workbench(code)
  live history = await Server.editions.list(code)
  live site = @bench.version.site
  live published = DatedRecord(@bench.published)
  live dated = DatedRecord(@bench.record)
  live moved = changes.date_changes(@published, @dated)
  var open: Form? = none

  <title>"{@site.name}, working record"</title>
  <main class="flow excavation">
    <header>
      <hgroup>
        <p class="eyebrow">"{code} · Working record"</p>
        <h1>{@site.name}</h1>
        <p>"Only the team can see this until it's published."</p>
      </hgroup>
      <div class="row">
        <button on.click={@open = :new_layer(none)}><Icon name={icons.plus}/>"Add layer"</button>
        if not @dated.record.layers.is_empty() {
          <button class="primary" on.click={@open = :new_find(@layer)}>
            <Icon name={icons.coins}/>"Record a find"
          </button>
        }
      </div>
    </header>
    <Sections offered={Section.all} chosen={edit @show} moved={@moved.size}>
      match @show {
        :sequence => <SequenceSection
          dated={@dated}
          changes={@moved}
          compared_with={@bench.latest_edition}
          summary={@site.summary}
          layer={edit @layer}
          may_edit={true}
          on.open={@open = value}
        />
        :changes => <ChangesSection before={@published} after={@dated}/>
        :conclusions => <ConclusionsSection dated={@dated} may_edit={true} on.open={@open = value}/>
        :layers => <LayersSection dated={@dated} name="{code}-working-record"/>
        :finds => <FindsSection dated={@dated} may_edit={true} on.open={@open = value}/>
        :editions => <EditionsSection code={code} history={@history} current={none}/>
      }
    </Sections>
    if @open is some(open) {
      <RecordDialog
        code={code}
        dated={@dated}
        open={open}
        on.add_layer={(@open, @show, @layer) = (none, :sequence, value)}
        on.close={@open = none}
      />
    }
  </main>
}
