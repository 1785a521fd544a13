// A published edition, which anyone can read.
import ../../share/changes
import ../../share/dating { DatedRecord }
import ../../share/sequence { LayerNumber }
import ../../src/editions
import ./layout { Shell }
import ./parts { day_of }
import ./sequence_section { SequenceSection }

view EditionScreen(
  code: Text,
  number: Int,
  edit layer: LayerNumber? = none,
) at "/sites/{code}/editions/{number}" in Shell {
  live edition = await Server.editions.one(code, number)
  live earlier = await Server.editions.one(code, if number > 1 { number - 1 } else { 1 })
  live dated = DatedRecord(@edition.record)
  live moved = changes.date_changes(DatedRecord(@earlier.record), @dated)

  <title>"{@edition.site.name}, edition {number}"</title>
  <main class="flow excavation">
    <header>
      <hgroup>
        <p class="eyebrow">"{code} · Edition {number}"</p>
        <h1>{@edition.site.name}</h1>
        <p>"Published {day_of(@edition.summary.published)} by {@edition.summary.publisher}"</p>
      </hgroup>
    </header>
    <SequenceSection
      dated={@dated}
      changes={@moved}
      compared_with={@earlier.summary.number}
      summary={@edition.site.summary}
      layer={edit @layer}
    />
  </main>
}
