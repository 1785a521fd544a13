// Every edition of an excavation, newest first.
import ../../src/editions { Summary }
import ./parts { ChangeBadges, day_of, extent_of }

// `current` is the one on the screen, if any.
pub view EditionsSection(code: Str, history: List<Summary>, current: Int?) {
  if history.is_empty() { <p class="empty">"No edition has been published yet."</p> }
  for summary in history {
    <article class="finding edition" class.current={current == summary.number}>
      <h3><a href="/sites/{code}/editions/{summary.number}">"Edition {summary.number}"</a></h3>
      <p class="muted">
        "{day_of(summary.published)} · {summary.publisher} · {extent_of(summary)}"
      </p>
      <p class="prose">{summary.note}</p>
      <ChangeBadges summary={summary}/>
    </article>
  }
}
