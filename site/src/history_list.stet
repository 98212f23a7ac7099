// What has happened to a notice, newest first and a page at a time, under the box for comments.
import messages
import ../../src/detail { HistoryPage }
import ./comment_form { CommentForm }
import ./history_entry { HistoryEntry }

table Say | text: Literal? {
  heading | `History and comments`
  newer   | `Newer entries`
  older   | `Older entries`
}

Say is translated

pub view HistoryList(id: Str, newest: HistoryPage) {
  // One for each older page that has been turned to.
  var cursors = List<Text>()

  <section class="history">
    <h2>{say(:heading)}</h2>
    <CommentForm id={id} on.added={@cursors.clear()}/>
    if @cursors.last() is some(cursor) {
      <OlderEntries id={id} cursor={cursor} cursors={edit @cursors}/>
    } else {
      <Entries page={newest} cursors={edit @cursors}/>
    }
  </section>
}

view OlderEntries(id: Str, cursor: Str, edit cursors: List<Text>) {
  live found = Server.detail.older_history(id, cursor)

  if @found is some(page) { <Entries page={page} cursors={edit @cursors}/> }
}

view Entries(page: HistoryPage, edit cursors: List<Text>) {
  <ol>
    for item in page.items { <HistoryEntry item={item}/> }
  </ol>
  <div class="row">
    if not @cursors.is_empty() {
      <button on.click={_ = @cursors.pop()}>{say(:newer)}</button>
    }
    if page.older is some(cursor) {
      <button on.click={@cursors.push(cursor)}>{say(:older)}</button>
    }
  </div>
}
