// Who changed what in the working record, newest first.
import avatar { Avatar }
import widgets/relative_time { RelativeTime }
import ../../src/journal

pub view JournalSection(code: Text) {
  var before: Text? = none
  live found = Server.journal.page(code, @before)

  if @found.failure is some(error) { <p class="alert danger">{error.message}</p> }

  page = @found else return

  if page.entries.is_empty() { <p class="empty">"Nothing has been recorded yet."</p> }
  <ul class="list journal">
    for entry in page.entries {
      <li>
        <Avatar name={entry.author}/>
        <div>
          <span class="prose">{entry.text}</span>
          <small><b>{entry.author}</b>" · " <RelativeTime at={entry.at} is_past={true}/></small>
        </div>
      </li>
    }
  </ul>
  <div class="row">
    if @before is not none {
      <button on.click={@before = none}>"Newest entries"</button>
    }
    if page.older is some(older) {
      <button class="end" on.click={@before = older}>"Older entries"</button>
    }
  </div>
}
