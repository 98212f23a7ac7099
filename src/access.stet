// Who may see and do what. Queries and mutations get their rows from these functions, and don't
// test the user themselves.
import calls
import error
import server/backend { Tx, User }
import server/private_rows { Private }
import ./notice { Notice }
import ./roles { Duty }
import ./state { board, State }

pub fn permit(tx: Tx, duty: Duty) {
  if roles.with_rank(tx.role).may(duty) { return }
  fail match duty {
    :translate => calls.forbidden("Only a translator can do that.")
    :publish => calls.forbidden("Only an editor can do that.")
    :manage_people => calls.forbidden("You aren't allowed to do that.")
  }
}

// Everyone who is signed in works on the same board. A visitor has no `User` to pass.
pub fn open<T>(_user: User, stored: Private<T>) -> read T {
  from stored

  stored.read(private_rows.read_as(board)) else panic("the board owns every private row")
}

pub fn notice(db: State, user: User, id: Str) -> Notice {
  stored = db.notices.get(id) else fail calls.not_found("There's no such notice.")
  open(user, stored)
}

pub fn notice_to_work_on(db: State, user: User, id: Str) -> Notice {
  saved = notice(db, user, id)
  if saved.is_archived {
    fail calls.invalid("This notice is archived. An editor has to restore it first.")
  }

  saved
}

// For a decision that an editor made beforehand, which nobody is signed in to carry out.
pub fn notice_that_is_due(db: State, tx: Tx, id: Str) -> Notice {
  claim if succeeds { db.stored(id) is some(saved) and identical(result, saved) }
  claim if succeeds {
    result.times.is_up_due(tx.now) or result.times.is_down_due(tx.now)
  }

  stored = db.notices.get(id) else panic("no notice is ever deleted")
  saved = stored.read(private_rows.read_as(board)) else panic("the board owns every private row")
  if not (saved.times.is_up_due(tx.now) or saved.times.is_down_due(tx.now)) {
    fail error.other("nothing is due yet")
  }

  saved
}
