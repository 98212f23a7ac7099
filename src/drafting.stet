// Writing notices.
import server/backend { Tx }
import server/private_rows { Private }
import ../share/wording { Language, Wording }
import ./notice { Notice }
import ./state { board, State }

// Returns the new notice's id.
export mutation draft(edit db: State, edit tx: Tx, language: Language, wording: Wording) -> Text {
  id = tx.new_id()
  db.notices.insert(id, Private(board, Notice.drafted(tx.user_id, language, wording)))
  id
}
