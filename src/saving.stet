// Saves a notice together with the entry in its history that says why it changed.
import server/backend { Tx, User }
import ../share/typed_text { Note }
import ./access
import ./history { Entry, Event }
import ./notice { Notice }
import ./rules
import ./state { State }
import ./times { Timer }

// For a change that leaves both texts, the agreement, the topic and the date alone.
pub fn save(edit db: State, edit tx: Tx, user: User, id: Str, take changed: Notice, event: Event) {
  proved require db.stored(id) is some(was) and rules.has_same_texts(was, changed)
  proved require db.stored(id)?.details == changed.details

  save_content(edit db, edit tx, user, id, changed, event)
}

// main.stet lists who may call this.
pub fn save_content(
  edit db: State,
  edit tx: Tx,
  user: User,
  id: Str,
  take changed: Notice,
  event: Event,
  note: Note? = none,
) {
  // A new notice's first topic and date aren't a change.
  was = if db.notices.has(id) {
    access.notice(db, user, id)
  } else {
    Notice { author_id: "", details: changed.details }
  }

  // The proofs of `State.rules` are too long to find without this.
  prove if db.notices.has(id) { db.stored(id) is some(saved) and identical(saved, was) }
  record(edit db, edit tx, id, Entry { ..entry_for(tx, event, was, changed), note })
  db.put_notice(id, changed)
}

// For what `timer` has brought about. main.stet lists who may call this too.
pub fn save_timed(
  edit db: State,
  edit tx: Tx,
  id: Str,
  was: Notice,
  take changed: Notice,
  event: Event,
  timer: Timer,
) {
  entry = Entry { ..entry_for(tx, event, was, changed), user_id: timer.editor_id, due: timer.at }
  record(edit db, edit tx, id, entry)
  db.put_notice(id, changed)
}

fn entry_for(tx: Tx, event: Event, was: Notice, now: Notice) -> Entry {
  Entry {
    event,
    user_id: tx.user_id,
    at: tx.now,
    note: none,
    changes: history.changes_between(was, now),
    details: history.details_between(was.details, now.details),
    times: history.times_between(was.times, now.times),
  }
}

pub fn record(edit db: State, edit tx: Tx, id: Str, take entry: Entry) {
  spec written = entry
  key = (Text(id), tx.new_id())
  spec at = key
  db.history.insert(key, state.private(entry))

  // The proofs of `State.rules` are too long to find without this.
  prove db.stored_entry(at) is some(saved) and identical(saved, written)
}
