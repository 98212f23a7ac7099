// What all the staff may do: draft or copy a notice, edit it and discuss it.
import calls { Edit, Seen }
import server/backend { Tx, User }
import ../share/topics { Topic }
import ../share/typed_text { Note }
import ../share/wording { Language, Versions, Wording }
import ./access
import ./council_time
import ./history { Entry }
import ./notice { Details, Notice }
import ./saving
import ./state { State }
import ./text_checks

// `wording` is optional only so that the page can use the same fields for drafting and editing.
pub data NewNotice { language: Language, wording: Wording?, details: Details = Details {} }

// Returns the new notice's id.
export mutation draft(user: User, edit db: State, edit tx: Tx, new: NewNotice) -> Text {
  NewNotice { language, details, .. } = new
  wording = new.wording else fail calls.invalid("Enter a title and a text.")
  text_checks.check_wording(wording, "new.wording")
  check_not_past(details, tx.now)

  id = new_notice_id(db, edit tx)
  drafted = Notice { ..Notice.drafted(tx.user_id, language, wording), details }
  saving.save_content(edit db, edit tx, user, id, drafted, :drafted)
  id
}

// All that the decision to copy a notice depends on.
pub data Original { id: Text, versions: Versions, topic: Topic }

// Returns the copy's id.
export mutation make_copy(user: User, edit db: State, edit tx: Tx, seen: Seen<Original>) -> Text {
  original_id = seen.value.id
  saved = access.notice(db, user, original_id)
  seen.check_unchanged(Original {
    id: original_id,
    versions: saved.versions(),
    topic: saved.details.topic,
  })

  text_checks.check_fit_to_copy(saved.welsh.wording, saved.english.wording)
  id = new_notice_id(db, edit tx)
  copied = Notice.copied(tx.user_id, original_id, saved)
  saving.save_content(edit db, edit tx, user, id, copied, :copied)
  id
}

// Visitors will see the id, so it leaves out the 14 digits that say when it was made.
fn new_notice_id(db: State, edit tx: Tx) -> Text {
  id = Text(tx.new_id()[14..])
  if db.notices.has(id) { panic("a new id is never one that's in use") }
  id
}

// The change begins from none if that language hasn't been written yet.
export mutation revise(
  user: User,
  edit db: State,
  edit tx: Tx,
  id: Text,
  language: Language,
  change: Edit<Wording?>,
) -> Wording? {
  var saved = access.notice_to_work_on(db, user, id)
  wording =
    change.over(saved.side(language).wording) else fail calls.invalid("Enter a title and a text.")
  text_checks.check_wording(wording, "change")
  if saved.side(language).wording != some(wording) {
    saved.revise(language, wording)
    saved.lose_any_schedule(db.published.has(id))
    saving.save_content(edit db, edit tx, user, id, saved, :edited)
  }

  wording
}

export mutation set_details(
  user: User,
  edit db: State,
  edit tx: Tx,
  id: Text,
  change: Edit<Details>,
) -> Details {
  var saved = access.notice_to_work_on(db, user, id)
  details = change.over(saved.details)

  // A date that has passed since it was set may stay, so that a late notice's topic can be changed.
  if details.needed_by != saved.details.needed_by { check_not_past(details, tx.now) }
  if details != saved.details {
    saved.set_details(details)
    saved.lose_any_schedule(db.published.has(id))
    saving.save_content(edit db, edit tx, user, id, saved, :details_changed)
  }

  details
}

fn check_not_past(details: Details, now: Moment) {
  if details.needed_by is some(day) and day < council_time.today(now) {
    fail calls.invalid("That date has already passed.", field: "needed_by")
  }
}

export mutation comment(user: User, edit db: State, edit tx: Tx, id: Text, note: Note) {
  _ = access.notice(db, user, id)
  text_checks.check_note(note, "note")
  entry = Entry { event: :commented, user_id: tx.user_id, at: tx.now, note, changes: [] }
  saving.record(edit db, edit tx, id, entry)
}
