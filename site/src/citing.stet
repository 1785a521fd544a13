// Marking the edition that one cites, and hearing what has become of it.
import icons { Icon }
import widgets/toasts
import ../../src/citations { Citation }
import ./parts { conclusions_overturned, dates_changed }

pub view CiteButton(code: Text, number: Int, cited: List<Citation>) {
  live is_cited = cited.any(citation => citation.code == code and citation.number == number)

  <button
    aria-pressed={@is_cited}
    on.click={
      if @is_cited {
        await Server.citations.forget(code)
      } else {
        await Server.citations.cite(code, number)
        toasts.show("The first screen will show you what changes after edition {number}.")
      }
    }
  >
    <Icon name={if @is_cited { icons.bookmark_check } else { icons.bookmark }}/>
    "I cite this edition"
  </button>
}

pub view CitationNews(citation: Citation) {
  counts = [
    citation.changed_dates,
    citation.overturned,
    citation.removed_layers,
    citation.withdrawn,
  ]

  <p class="alert citation" class.warning={counts.any(count => count > 0)}>
    <span>
      "You cite edition {citation.number}"
      if citation.number == citation.latest {
        ", the latest."
      } else {
        ". "
        <a href="/sites/{citation.code}/editions/{citation.latest}?show=changes&since={citation.number}">
          "Since then: {counts_in_words(citation)}."
        </a>
      }
    </span>
  </p>
}

fn counts_in_words(citation: Citation) -> Text {
  var words =
    "{dates_changed(citation.changed_dates)}, {conclusions_overturned(citation.overturned)}"
  if citation.removed_layers > 0 {
    words.add(", {citation.removed_layers.with_noun("layer", "layers")} removed")
  }

  if citation.withdrawn > 0 {
    words.add(", {citation.withdrawn.with_noun("conclusion", "conclusions")} withdrawn")
  }

  words
}
