// One entry in a notice's history, and the words for what it changed.
import avatar { Avatar }
import messages
import ../../share/wording { Language }
import ../../src/detail { HistoryItem }
import ../../src/times { Timer }
import ./dates { When }
import ./names
import ./wording_views { WordingChanges }

table Say                               | text: Literal? {
  original                              | `See the original`
  wording(language: Language)           | `{language, select, welsh {Welsh wording} other {English wording}}`
  changed_topic(name: Text)             | `{name} changed its topic`
  changed_date(name: Text)              | `{name} changed its date`
  changed_both(name: Text)              | `{name} changed its topic and date`
  topic(before: Text, after: Text)      | `The topic was {before}, and became {after}.`
  date_set(after: Text)                 | `It had no “needed by” date, and was given {after}.`
  date_moved(before: Text, after: Text) | `The “needed by” date was {before}, and became {after}.`
  date_cleared(before: Text)            | `The “needed by” date, {before}, was cleared.`
  was_due(time: Text)                   | `This was set beforehand, and was due at {time}.`
  up_set(after: Text)                   | `It had no time to go up, and was given {after}.`
  up_moved(before: Text, after: Text)   | `The time to go up was {before}, and became {after}.`
  up_cancelled(before: Text)            | `The time to go up, {before}, was cancelled.`
  down_set(after: Text)                 | `It had no time to come down, and was given {after}.`
  down_moved(before: Text, after: Text) | `The time to come down was {before}, and became {after}.`
  down_dropped(before: Text)            | `The time to come down, {before}, was dropped.`
}

Say is translated

pub view HistoryEntry(item: HistoryItem) {
  <li>
    <Avatar name={item.name}/>
    <div>
      <p>
        <span class="event">{heading_of(item)}</span>
        <When at={item.at}/>
      </p>
      if item.original_id is some(id) {
        <p class="original"><a href="/board/{id}">{say(:original)}</a></p>
      }
      if item.note is some(note) { <blockquote>{note}</blockquote> }
      for line in lines_on_details(item) { <p class="details-change">{line}</p> }
      for line in lines_on_times(item) { <p class="times-change">{line}</p> }
      for change in item.changes {
        <details>
          <summary>{say(:wording(change.language))}</summary>
          <WordingChanges language={change.language} before={change.before} after={change.after}/>
        </details>
      }
    </div>
  </li>
}

fn heading_of(item: HistoryItem) -> Text {
  (:details_changed, some(change)) =
    (item.event, item.details) else return names.activity(item.event, item.name)
  if change.before.needed_by == change.after.needed_by { return say(:changed_topic(item.name)) }
  if change.before.topic == change.after.topic { return say(:changed_date(item.name)) }
  say(:changed_both(item.name))
}

fn lines_on_details(item: HistoryItem) -> List<Text> {
  change = item.details else return []
  (was, now) = (change.before, change.after)
  var lines = List<Text>()
  if was.topic != now.topic {
    lines.push(say(:topic(names.topic(was.topic), names.topic(now.topic))))
  }

  add_line(
    edit lines,
    (was.needed_by.map(dates.in_full), now.needed_by.map(dates.in_full)),
    if_set: after => :date_set(after),
    if_moved: (before, after) => :date_moved(before, after),
    if_dropped: before => :date_cleared(before),
  )

  lines
}

fn lines_on_times(item: HistoryItem) -> List<Text> {
  change = item.times else return []
  var lines = List<Text>()
  due = if item.event is :missed { none } else { item.due }
  if due is some(at) { lines.push(say(:was_due(dates.minute_in_full(at)))) }

  add_line(
    edit lines,
    written_times(change.before.up, change.after.up, due),
    if_set: after => :up_set(after),
    if_moved: (before, after) => :up_moved(before, after),
    if_dropped: before => :up_cancelled(before),
  )

  add_line(
    edit lines,
    written_times(change.before.down, change.after.down, due),
    if_set: after => :down_set(after),
    if_moved: (before, after) => :down_moved(before, after),
    if_dropped: before => :down_dropped(before),
  )

  lines
}

// The time that brought an entry about wasn't cancelled or dropped, but was due, so it's left out.
fn written_times(before: Timer?, after: Timer?, due: Moment?) -> (Text?, Text?) {
  if after is none and before?.at == due { return (none, none) }
  (written(before), written(after))
}

fn written(timer: Timer?) -> Text? { dates.minute_in_full(try timer?.at) }

// Says what became of a date or a time, given how it's written before and after, if that changed.
fn add_line(
  edit lines: List<Text>,
  change: (Text?, Text?),
  if_set: fn(Text) -> Say,
  if_moved: fn(Text, Text) -> Say,
  if_dropped: fn(Text) -> Say,
) {
  match change {
    (none, some(after)) => lines.push(say(if_set(after)))
    (some(before), some(after)) if before != after => lines.push(say(if_moved(before, after)))
    (some(before), none) => lines.push(say(if_dropped(before)))
    else => {}
  }
}
