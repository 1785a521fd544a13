// What has changed between two versions: the conclusions that fell or rose again, each date that
// moved under the reason for it, the words that are new, and then every amendment.
import icons { Icon }
import ../../share/changes { DateChange, Overturning }
import ../../share/dating { DatedRecord, Evidence }
import ../../share/excavation { Site }
import ../../share/record { Conclusion }
import ../../share/reliance { RestingDates }
import ../../share/sequence { LayerNumber }
import ../../share/wording { Brief, Passage }
import ./parts { LayerLink, NeedAndDate, WouldStand, date_text, layer_name }

pub view ChangesSection(before: DatedRecord, after: DatedRecord) {
  live moved = changes.date_changes(before, after)
  live reasons = wording.in_brief(@moved, before, after)
  live overturned = changes.overturned(before, after)
  live restored = changes.restored(before, after)
  live resting = reliance.resting_dates(after)
  live passages = wording.record_passages(before.record, after.record)
  live amendments = wording.amendments(before.record, after)

  <dl class="stats">
    <div><dt>"Dates moved later"</dt><dd>"{@moved.count(change => change.has_risen)}"</dd></div>
    <div>
      <dt>"Dates moved earlier"</dt><dd>"{@moved.count(change => not change.has_risen)}"</dd>
    </div>
    <div><dt>"Conclusions overturned"</dt><dd>"{@overturned.size}"</dd></div>
    <div><dt>"Standing again"</dt><dd>"{@restored.size}"</dd></div>
  </dl>
  if not @overturned.is_empty() or not @restored.is_empty() {
    <h2>"Conclusions"</h2>
    for number, overturning in @overturned {
      <Overturned
        overturning={overturning}
        earlier={before.record.conclusions.get(number)}
        after={after}
        reasons={@reasons}
        resting={@resting}
      />
    }
    for _, conclusion in @restored {
      <Reversal conclusion={conclusion} is_overturned={false}>
        <WhyMoved conclusion={conclusion} after={after} reasons={@reasons}/>
      </Reversal>
    }
  }
  <h2>"Dates"</h2>
  if @moved.is_empty() { <p class="empty">"No layer's date has moved."</p> }
  for _, group in by_reason(@moved, @reasons) {
    <Cause reason={@reasons[group[0].layer]} group={group} after={after}/>
  }
  <Passages title="Descriptions and notes" passages={@passages}/>
  if not @amendments.is_empty() {
    <h2>"Every amendment"</h2>
    <ul class="list amendments">
      for i, amendment in @amendments key i { <li class="prose">{amendment}</li> }
    </ul>
  }
}

// `before` is none for a first edition.
pub view SiteChanges(before: Site?, after: Site) {
  <Passages title="Name and summary" passages={wording.site_passages(before, after)}/>
}

view Passages(title: Str, passages: List<Passage>) {
  if passages.is_empty() { return }
  <h2>{title}</h2>
  for passage in passages {
    <article class="finding passage">
      <h3>{passage.heading}</h3>
      if passage.was is some(was) {
        <p class="prose muted"><b>"Before: "</b><Words text={was}/></p>
      }
      <p class="prose">
        if passage.was is not none { <b>"Now: "</b> }
        <Words text={passage.now}/>
      </p>
    </article>
  }
}

view Words(text: Str) {
  if text.is_blank() { <i class="muted">"(blank)"</i> } else { {text} }
}

fn by_reason(moved: [DateChange], reasons: Map<LayerNumber, Brief>) -> Map<Text, List<DateChange>> {
  var groups = Map<Text, List<DateChange>>()
  for change in moved {
    groups.get_or_insert(reasons[change.layer].text, []).push(change)
  }

  groups
}

view Reversal(conclusion: Conclusion, is_overturned: Bool, children: view()) {
  <article class="finding reversal" class.overturned={is_overturned}>
    <p class="eyebrow">
      if is_overturned { "Overturned" } else { "Stands again" }
    </p>
    <h3>{conclusion.statement}</h3>
    children()
  </article>
}

// `earlier` is the conclusion as the earlier version has it, if it does.
view Overturned(
  overturning: Overturning,
  earlier: Conclusion?,
  after: DatedRecord,
  reasons: Map<LayerNumber, Brief>,
  resting: RestingDates,
) {
  conclusion = overturning.conclusion

  <Reversal conclusion={conclusion} is_overturned={true}>
    match overturning.ground {
      :risen_date => <WhyMoved conclusion={conclusion} after={after} reasons={reasons}/>
      // No reason for a date would name the find that's against it.
      :new_wording => <p class="why">
        <NeedAndDate conclusion={conclusion} dated={after}/>
        ". {objection(after.dates[conclusion.layer])}"
      </p>
    }
    <WouldStand conclusion={conclusion} dated={after} resting={resting}/>
    if earlier is some(was) and was != conclusion {
      <EarlierWording earlier={was} later={conclusion} after={after}/>
      <WouldStand conclusion={was} dated={after} resting={resting}/>
    }
  </Reversal>
}

// Explains a conclusion's reversal by the reason that its layer's date has moved.
view WhyMoved(conclusion: Conclusion, after: DatedRecord, reasons: Map<LayerNumber, Brief>) {
  <p class="why">
    <NeedAndDate conclusion={conclusion} dated={after} has_moved={true}/>
    ". {reasons[conclusion.layer].text}"
  </p>
}

fn objection(evidence: Evidence) -> Text {
  "Find {evidence.find_number}, {evidence.find.in_full()}, is against it."
}

// Readers may have relied on the earlier wording, so they're told if that's overturned as well.
view EarlierWording(earlier: Conclusion, later: Conclusion, after: DatedRecord) {
  <p class="why muted">
    "Before, it "
    if earlier.statement != later.statement { "read “{earlier.statement}” and " }
    "needed "
    <LayerLink record={after.record} number={earlier.layer}/>
    " by {earlier.by_year}."
    if dating.against(earlier, after.dates) is some(evidence) {
      " That's overturned too. {objection(evidence)}"
    }
  </p>
}

view Cause(reason: Brief, group: List<DateChange>, after: DatedRecord) {
  <article class="finding cause">
    <h3>{reason.text}</h3>
    for number in reason.finds {
      if after.record.finds.get(number) is some(find) and not find.note.is_blank() {
        <p class="muted prose">
          if reason.finds.size > 1 { "Find {number}: " }
          {find.note}
        </p>
      }
    }
    <MovedDates moved={group} after={after}/>
  </article>
}

pub view MovedDates(moved: List<DateChange>, after: DatedRecord, has_links: Bool = true) {
  <ul class="moved-dates">
    for change in moved {
      <li>
        if has_links {
          <LayerLink record={after.record} number={change.layer}/>
        } else {
          <span>{layer_name(after.record, change.layer)}</span>
        }
        <span class="shift">
          <del>{date_text(change.was)}</del>
          <Icon name={icons.arrow_right}/>
          <ins>{date_text(change.now)}</ins>
        </span>
        // A date that falls comes to rest on other evidence.
        if not change.has_risen and after.dates.get(change.layer) is some(evidence) {
          <small class="muted">"Now from find {evidence.find_number}, {evidence.find.title}"</small>
        }
      </li>
    }
  </ul>
}
