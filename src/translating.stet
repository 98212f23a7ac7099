// What translators do.
import server/backend { Tx, User }
import ./access
import ./history { Event }
import ./notice { Confirmation }
import ./saving
import ./state { State }

// Saves the translator's wording and their word that the two languages agree, as one change.
export mutation confirm(
  user: User,
  edit db: State,
  edit tx: Tx,
  id: Text,
  confirmation: Confirmation,
) {
  access.permit(tx, :translate)
  var saved = access.notice(db, user, id)
  saved.confirm(tx.user_id, confirmation)
  note = saved.agreement?.reconciliation
  event: Event = if note is none { :confirmed } else { :reconciled }
  saving.save(edit db, edit tx, user, id, saved, event, note: note)
}
