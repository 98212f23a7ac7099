// Saves a notice together with the entry in its history that says why it changed.
import server/backend { Tx, User }
import ../share/wording { Note }
import ./access
import ./history { Change, DetailsChange, Entry, Event }
import ./notice { Notice }
import ./rules
import ./state { State }

// For a change that leaves both texts, the agreement, the topic and the date alone.
pub fn save(edit db: State, edit tx: Tx, user: User, id: Str, take changed: Notice, event: Event) {
  proved require db.stored(id) is some(was) and rules.has_same_texts(was, changed)
  proved require db.stored(id)?.details == changed.details

  save_content(edit db, edit tx, user, id, changed, event)
}

// main.stet lists who may call this.
pub fn save_content(
  edit db: State,
  edit tx: Tx,
  user: User,
  id: Str,
  take changed: Notice,
  event: Event,
  note: Note? = none,
) {
  // A new notice's first topic and date aren't a change.
  was = if db.notices.has(id) {
    access.notice(db, user, id)
  } else {
    Notice { author_id: "", details: changed.details }
  }

  details = history.details_between(was.details, changed.details)
  record(edit db, edit tx, id, event, note, history.changes_between(was, changed), details: details)
  db.put_notice(id, changed)
}

pub fn record(
  edit db: State,
  edit tx: Tx,
  id: Str,
  event: Event,
  note: Note?,
  take changes: List<Change>,
  details: DetailsChange? = none,
) {
  entry = Entry { event, user_id: tx.user_id, at: tx.now, note, changes, details }
  db.history.insert((id, tx.new_id()), state.private(entry))
}
