// What translators do.
import calls
import server/backend { Tx, User }
import ../share/wording { Job }
import ./access
import ./history { Event }
import ./notice { Confirmation, Notice }
import ./rules
import ./saving
import ./state { State }
import ./text_checks

// Saves the translator's wording and their word that the two languages agree, as one change.
export mutation confirm(
  user: User,
  edit db: State,
  edit tx: Tx,
  id: Text,
  confirmation: Confirmation,
) {
  access.permit(tx, :translate)
  var saved = access.notice_to_work_on(db, user, id)
  if saved.job() is some(job) { check_what_was_typed(job, confirmation) }
  spec was = saved
  saved.confirm(tx.user_id, confirmation)
  note = saved.agreement?.reconciliation
  event: Event = if note is none { :confirmed } else { :reconciled }

  // The proofs of `State.rules` are too long to find without these.
  prove rules.matches_its_agreement(saved) and rules.is_confirmed_as_opened(was, saved)
  prove rules.names_the_change(event, note, was, saved)
  saving.save_content(edit db, edit tx, user, id, saved, event, note: note)
}

// A source that an earlier release saved may not pass, but the translator can't change that.
fn check_what_was_typed(job: Job, confirmation: Confirmation) {
  if job.may_change(:welsh) { text_checks.check_wording(confirmation.pair.welsh, "welsh") }
  if job.may_change(:english) {
    text_checks.check_wording(confirmation.pair.english, "english")
  }

  if confirmation.reconciliation is some(note) { text_checks.check_note(note, "reconciliation") }
}

// Taking a job only tells colleagues who is on it, so another translator may take it over. They
// have to have seen who had it, and so of two who take a free job at once, the second is told.
export mutation take_job(user: User, edit db: State, edit tx: Tx, id: Text, seen_taker: Text?) {
  access.permit(tx, :translate)
  saved = access.notice_to_work_on(db, user, id)
  if saved.job() is none { fail calls.invalid("This pair has already been confirmed.") }
  if saved.taken_by == tx.user_id { return }
  if seen_taker != saved.taken_by {
    fail calls.invalid("Someone else has just taken this job, or given it back.")
  }

  saving.save(edit db, edit tx, user, id, Notice { ..saved, taken_by: tx.user_id }, :job_taken)
}

export mutation give_back(user: User, edit db: State, edit tx: Tx, id: Text) {
  access.permit(tx, :translate)
  saved = access.notice_to_work_on(db, user, id)
  if saved.taken_by != tx.user_id { fail calls.invalid("You no longer have this job.") }
  saving.save(edit db, edit tx, user, id, Notice { ..saved, taken_by: none }, :job_given_back)
}
