// Small pieces that several screens show.
import icons { Icon }
import locale
import router
import time
import ../../share/dating { DatedRecord }
import ../../share/record { Conclusion, Find, Record }
import ../../share/reliance { RestingDates }
import ../../share/sequence { LayerNumber }
import ../../share/year { Year }
import ../../src/editions { Summary }

pub fn date_text(year: Year?) -> Text {
  if year is some(known) { "{known}" } else { "No date" }
}

pub fn layer_name(record: Record, number: LayerNumber) -> Text {
  "{number} {layer_title(record, number)}"
}

fn layer_title(record: Record, number: LayerNumber) -> Str {
  record.layers.get(number)?.title else "(removed)"
}

// Opens the layer in the sequence of whichever version is on the screen, still compared with the
// same edition.
pub view LayerLink(record: Record, number: LayerNumber) {
  <a
    class="layer-link"
    href={
      if router.query("since") is some(since) {
        "?layer={number}&since={since}"
      } else {
        "?layer={number}"
      }
    }
  >
    <b>"{number}"</b>" {layer_title(record, number)}"
  </a>
}

pub view IconButton(icon: icons.Drawing, label: Str, on.click) {
  <button
    type="button"
    class="ghost icon small"
    aria-label={label}
    title={label}
    on.click={on.click()}
  >
    <Icon name={icon}/>
  </button>
}

// What a find says about the layer that it's in.
pub table Bearing | title: Str        | tone: Literal {
  dates           | "Dates its layer" | "primary"
  residual        | "Residual"        | "hue-1"
  intrusive       | "Intrusive"       | "warning"
}

pub fn bearing_of(find: Find, dated: DatedRecord) -> Bearing {
  if find.is_intrusive { return :intrusive }
  if dated.year_of(find.layer) == find.year { :dates } else { :residual }
}

pub view BearingBadge(bearing: Bearing) {
  <span class="badge {bearing.tone}">{bearing.title}</span>
}

pub view Verdict(conclusion: Conclusion, dated: DatedRecord) {
  if dating.against(conclusion, dated.dates) is none {
    <span class="badge success"><Icon name={icons.check}/>"Stands"</span>
  } else {
    <span class="badge danger"><Icon name={icons.x}/>"Overturned"</span>
  }
}

// Sets what a conclusion needs against its layer's date, and leaves the sentence for its caller to
// end. If `has_moved`, it says that the date is what it is "now".
pub view NeedAndDate(conclusion: Conclusion, dated: DatedRecord, has_moved: Bool = false) {
  now = if has_moved { "now " } else { "" }

  "It needs "
  <LayerLink record={dated.record} number={conclusion.layer}/>
  " by {conclusion.by_year}, "
  match dated.year_of(conclusion.layer) {
    none => "and that layer {now}has no date"
    some(year) => if dating.against(conclusion, dated.dates) is none {
      "and that layer could {now}be as early as {year}"
    } else {
      "but that layer is {now}no earlier than {year}"
    }
  }
}

// Shows nothing unless the conclusion is overturned, and only because of correlations.
pub view WouldStand(conclusion: Conclusion, dated: DatedRecord, resting: RestingDates) {
  if reliance.would_stand(conclusion, dated, resting) {
    <small class="rests">
      "Its overturning rests on correlations. Without them, it would stand."
    </small>
  }
}

pub fn day_of(moment: Moment) -> Text {
  locale.date(locale.local_date(moment) else time.date(moment))
}

pub fn extent_of(summary: Summary) -> Text {
  "{summary.layer_count.with_noun("layer", "layers")}, {summary.find_count.with_noun("find", "finds")}"
}

pub fn dates_changed(count: Int) -> Text { "{count.with_noun("date", "dates")} changed" }

pub fn conclusions_overturned(count: Int) -> Text {
  "{count.with_noun("conclusion", "conclusions")} overturned"
}

// What an edition changed, if anything.
pub view ChangeBadges(summary: Summary) {
  if summary.changed_dates == 0 and summary.overturned == 0 { return }
  <div class="row change-badges">
    if summary.changed_dates > 0 {
      <span class="badge moved">{dates_changed(summary.changed_dates)}</span>
    }
    if summary.overturned > 0 {
      <span class="badge danger">{conclusions_overturned(summary.overturned)}</span>
    }
  </div>
}
