// Writing notices.
import calls { Edit }
import server/backend { Tx, User }
import ../share/wording { Language, Wording }
import ./access
import ./notice { Notice }
import ./state { State }

// Returns the new notice's id.
export mutation draft(edit db: State, edit tx: Tx, language: Language, wording: Wording) -> Text {
  id = tx.new_id()
  db.notices.insert(id, state.private(Notice.drafted(tx.user_id, language, wording)))
  id
}

// The change begins from none if that language hasn't been written yet.
export mutation revise(
  user: User,
  edit db: State,
  id: Text,
  language: Language,
  change: Edit<Wording?>,
) -> Wording? {
  var saved = access.notice(db, user, id)
  wording =
    change.over(saved.side(language).wording) else fail calls.invalid("Enter a title and a text.")
  saved.revise(language, wording)
  db.put_notice(id, saved)
  wording
}
