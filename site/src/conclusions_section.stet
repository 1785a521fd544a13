// Each conclusion, and whether the finds allow it. Those that they don't come first.
import icons { Icon }
import ../../share/dating { DatedRecord }
import ../../share/record { Conclusion }
import ../../share/reliance { RestingDates }
import ./forms { Form }
import ./layer_panel { EvidenceChain }
import ./parts { IconButton, NeedAndDate, WouldStand }

pub view ConclusionsSection(dated: DatedRecord, may_edit: Bool = false, on.open: Form) {
  live conclusions = dated.record.conclusions
  live resting = reliance.resting_dates(dated)
  live numbers = @conclusions.keys()
    .sorted_by(number => (dating.against(@conclusions[number], dated.dates) is none, number))

  <p class="muted">
    "Each conclusion needs a layer to have been laid down by some year. A later find in or beneath that layer overturns it. One that stands is only possible, and not proved."
  </p>
  if may_edit {
    <div>
      <button on.click={on.open(:new_conclusion(none))}>
        <Icon name={icons.plus}/>"Add conclusion"
      </button>
    </div>
  }
  if @numbers.is_empty() { <p class="empty">"No conclusions have been drawn."</p> }
  for number in @numbers {
    conclusion = @conclusions.get(number) else continue
    <ConclusionCard conclusion={conclusion} dated={dated} resting={@resting}>
      if may_edit {
        <IconButton
          icon={icons.pencil}
          label="Edit “{conclusion.statement}”"
          on.click={on.open(:conclusion(number))}
        />
      }
    </ConclusionCard>
  }
}

view ConclusionCard(
  conclusion: Conclusion,
  dated: DatedRecord,
  resting: RestingDates,
  children: view(),
) {
  live objection = dating.against(conclusion, dated.dates)

  <article class="finding conclusion" class.overturned={@objection is not none}>
    <div class="heading">
      <p class="eyebrow">
        if @objection is none { "Stands" } else { "Overturned" }
      </p>
      children()
    </div>
    <h3>{conclusion.statement}</h3>
    <WouldStand conclusion={conclusion} dated={dated} resting={resting}/>
    <p class="why">
      <NeedAndDate conclusion={conclusion} dated={dated}/>
      if @objection is none { "." } else { ":" }
    </p>
    if @objection is some(evidence) {
      <EvidenceChain record={dated.record} evidence={evidence}/>
    }
  </article>
}
