// What has happened to a notice, newest first, under a form for commenting on it.
import avatar { Avatar }
import drafts
import editing { Draft }
import messages
import ../../share/typed_text { Note, looks_blank, note_refusal }
import ../../share/wording { Language }
import ../../src/detail { HistoryItem, HistoryPage }
import ../../src/drafting
import ../../src/history { DetailsChange }
import ../../src/times { Timer }
import ./dates { When }
import ./names
import ./wording_views { WordingChanges }

table Say                               | text: Literal? {
  heading                               | `History and comments`
  your_comment                          | `Your comment`
  prompt                                | `Ask a question, or explain a change`
  send                                  | `Add comment`
  newer                                 | `Newer entries`
  older                                 | `Older entries`
  original                              | `See the original`
  wording(language: Language)           | `{language, select, welsh {Welsh wording} other {English wording}}`
  changed_topic(name: Text)             | `{name} changed its topic`
  changed_date(name: Text)              | `{name} changed its date`
  changed_both(name: Text)              | `{name} changed its topic and date`
  topic(before: Text, after: Text)      | `The topic was {before}, and became {after}.`
  date_set(after: Text)                 | `It had no “needed by” date, and was given {after}.`
  date_moved(before: Text, after: Text) | `The “needed by” date was {before}, and became {after}.`
  date_cleared(before: Text)            | `The “needed by” date, {before}, was cleared.`
  was_due(time: Text)                   | `This was set beforehand, and was due at {time}.`
  up_set(after: Text)                   | `It had no time to go up, and was given {after}.`
  up_moved(before: Text, after: Text)   | `The time to go up was {before}, and became {after}.`
  up_cancelled(before: Text)            | `The time to go up, {before}, was cancelled.`
  down_set(after: Text)                 | `It had no time to come down, and was given {after}.`
  down_moved(before: Text, after: Text) | `The time to come down was {before}, and became {after}.`
  down_dropped(before: Text)            | `The time to come down, {before}, was dropped.`
}

Say is translated

pub view HistoryList(id: Str, newest: HistoryPage) {
  // One for each older page that has been turned to.
  var cursors = List<Text>()
  var draft = Draft<Note>.blank()

  <section class="history">
    <h2>{say(:heading)}</h2>
    <form
      edits={edit @draft}
      key={id}
      on.submit={
        await Server.drafting.comment(id, form)
        form.reset()
        @cursors.clear()
      }
    >
      <div>
        <textarea
          value={edit @draft}
          form-problem={problem_with(@draft.text())}
          aria-label={say(:your_comment)}
          placeholder={say(:prompt)}
          rows="1"
          required
        ></textarea>
      </div>
      <button>{say(:send)}</button>

      // The slash makes it one draft for the notice's screen and its job's.
      <drafts.Autosave name="/comment {id}"/>
    </form>
    if @cursors.last() is some(cursor) {
      <OlderEntries id={id} cursor={cursor} cursors={edit @cursors}/>
    } else {
      <Entries page={newest} cursors={edit @cursors}/>
    }
  </section>
}

// The server refuses this too, but its message wouldn't be put beside a draft of just one field.
fn problem_with(comment: Str) -> Text? {
  if comment.is_empty() or not looks_blank(comment) { return none }
  messages.translate(note_refusal)
}

view OlderEntries(id: Str, cursor: Str, edit cursors: List<Text>) {
  live found = Server.detail.older_history(id, cursor)

  if @found is some(page) { <Entries page={page} cursors={edit @cursors}/> }
}

view Entries(page: HistoryPage, edit cursors: List<Text>) {
  <ol>
    for item in page.items { <HistoryRow item={item}/> }
  </ol>
  <div class="row">
    if not @cursors.is_empty() {
      <button on.click={_ = @cursors.pop()}>{say(:newer)}</button>
    }
    if page.older is some(cursor) {
      <button on.click={@cursors.push(cursor)}>{say(:older)}</button>
    }
  </div>
}

view HistoryRow(item: HistoryItem) {
  <li>
    <Avatar name={item.name}/>
    <div>
      <p>
        <span class="event">{heading_of(item)}</span>
        <When at={item.at}/>
      </p>
      if item.original_id is some(id) {
        <p class="original"><a href="/board/{id}">{say(:original)}</a></p>
      }
      if item.note is some(note) { <blockquote>{note}</blockquote> }
      if item.details is some(change) {
        for line in lines_for(change) { <p class="details-change">{line}</p> }
      }
      for line in lines_on_times(item) { <p class="times-change">{line}</p> }
      for change in item.changes {
        <details>
          <summary>{say(:wording(change.language))}</summary>
          <WordingChanges language={change.language} before={change.before} after={change.after}/>
        </details>
      }
    </div>
  </li>
}

fn heading_of(item: HistoryItem) -> Text {
  (:details_changed, some(change)) =
    (item.event, item.details) else return names.activity(item.event, item.name)
  if change.before.needed_by == change.after.needed_by { return say(:changed_topic(item.name)) }
  if change.before.topic == change.after.topic { return say(:changed_date(item.name)) }
  say(:changed_both(item.name))
}

fn lines_for(change: DetailsChange) -> List<Text> {
  (was, now) = (change.before, change.after)
  var lines = List<Text>()
  if was.topic != now.topic {
    lines.push(say(:topic(names.topic(was.topic), names.topic(now.topic))))
  }

  match (was.needed_by.map(dates.in_full), now.needed_by.map(dates.in_full)) {
    (none, some(after)) => lines.push(say(:date_set(after)))
    (some(before), none) => lines.push(say(:date_cleared(before)))
    (some(before), some(after)) if before != after => lines.push(say(:date_moved(before, after)))
    else => {}
  }

  lines
}

// The time that brought an entry about wasn't cancelled or dropped, but was due.
fn lines_on_times(item: HistoryItem) -> List<Text> {
  change = item.times else return []
  var lines = List<Text>()
  due = if item.event is :missed { none } else { item.due }
  if due is some(at) { lines.push(say(:was_due(dates.minute_in_full(at)))) }

  match (written(change.before.up), written(change.after.up)) {
    (none, some(after)) => lines.push(say(:up_set(after)))
    (some(before), none) if change.before.up?.at != due => lines.push(say(:up_cancelled(before)))
    (some(before), some(after)) if before != after => lines.push(say(:up_moved(before, after)))
    else => {}
  }

  match (written(change.before.down), written(change.after.down)) {
    (none, some(after)) => lines.push(say(:down_set(after)))
    (some(before), none) if change.before.down?.at != due => lines.push(say(:down_dropped(before)))
    (some(before), some(after)) if before != after => lines.push(say(:down_moved(before, after)))
    else => {}
  }

  lines
}

fn written(timer: Timer?) -> Text? { dates.minute_in_full(try timer?.at) }
