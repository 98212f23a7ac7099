// What all the staff may do: draft a notice, edit it and discuss it.
import calls { Edit }
import server/backend { Tx, User }
import ../share/wording { Language, Note, Wording }
import ./access
import ./notice { Notice }
import ./saving
import ./state { State }

// Returns the new notice's id.
export mutation draft(
  user: User,
  edit db: State,
  edit tx: Tx,
  language: Language,
  wording: Wording,
) -> Text {
  id = tx.new_id()
  if db.notices.has(id) { panic("a new id is never one that's in use") }
  saving.save(edit db, edit tx, user, id, Notice.drafted(tx.user_id, language, wording), :drafted)
  id
}

// The change begins from none if that language hasn't been written yet.
export mutation revise(
  user: User,
  edit db: State,
  edit tx: Tx,
  id: Text,
  language: Language,
  change: Edit<Wording?>,
) -> Wording? {
  var saved = access.notice(db, user, id)
  wording =
    change.over(saved.side(language).wording) else fail calls.invalid("Enter a title and a text.")
  if saved.side(language).wording != some(wording) {
    saved.revise(language, wording)
    saving.save(edit db, edit tx, user, id, saved, :edited)
  }

  wording
}

export mutation comment(user: User, edit db: State, edit tx: Tx, id: Text, note: Note) {
  _ = access.notice(db, user, id)
  saving.record(edit db, edit tx, id, :commented, note, [])
}
