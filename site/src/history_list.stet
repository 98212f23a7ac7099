// What has happened to a notice, newest first, under a form for commenting on it.
import avatar { Avatar }
import messages
import ../../share/wording { Language }
import ../../src/detail { HistoryItem, HistoryPage }
import ../../src/drafting
import ./dates { When }
import ./names
import ./wording_views { WordingChanges }

table Say                     | text: Literal? {
  heading                     | `History and comments`
  your_comment                | `Your comment`
  prompt                      | `Ask a question, or explain a change`
  send                        | `Add comment`
  newer                       | `Newer entries`
  older                       | `Older entries`
  wording(language: Language) | `{language, select, welsh {Welsh wording} other {English wording}}`
}

Say is translated

pub view HistoryList(id: Str, newest: HistoryPage) {
  // One for each older page that has been turned to.
  var cursors = List<Text>()

  <section class="history">
    <h2>{say(:heading)}</h2>
    <form
      key={id}
      on.submit={
        await Server.drafting.comment(id, form)
        form.reset()
        @cursors.clear()
      }
    >
      <div>
        <textarea
          name="note"
          aria-label={say(:your_comment)}
          placeholder={say(:prompt)}
          rows="1"
          required
        ></textarea>
      </div>
      <button>{say(:send)}</button>
    </form>
    if @cursors.last() is some(cursor) {
      <OlderEntries id={id} cursor={cursor} cursors={edit @cursors}/>
    } else {
      <Entries page={newest} cursors={edit @cursors}/>
    }
  </section>
}

view OlderEntries(id: Str, cursor: Str, edit cursors: List<Text>) {
  live found = Server.detail.older_history(id, cursor)

  if @found is some(page) { <Entries page={page} cursors={edit @cursors}/> }
}

view Entries(page: HistoryPage, edit cursors: List<Text>) {
  <ol>
    for item in page.items { <HistoryRow item={item}/> }
  </ol>
  <div class="row">
    if not @cursors.is_empty() {
      <button on.click={_ = @cursors.pop()}>{say(:newer)}</button>
    }
    if page.older is some(cursor) {
      <button on.click={@cursors.push(cursor)}>{say(:older)}</button>
    }
  </div>
}

view HistoryRow(item: HistoryItem) {
  <li>
    <Avatar name={item.name}/>
    <div>
      <p>
        <span class="event">{names.activity(item.event, item.name)}</span>
        <When at={item.at}/>
      </p>
      if item.note is some(note) { <blockquote>{note}</blockquote> }
      for change in item.changes {
        <details>
          <summary>{say(:wording(change.language))}</summary>
          <WordingChanges language={change.language} before={change.before} after={change.after}/>
        </details>
      }
    </div>
  </li>
}
