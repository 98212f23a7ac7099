// Who may see and do what. Queries and mutations get their rows from these functions, and don't
// test the user themselves.
import server/backend { User }
import server/private_rows { Private }
import ./notice { Notice }
import ./state { board, State }

// Everyone who is signed in works on the same board. A visitor has no `User` to pass.
pub fn open<T>(_user: User, stored: Private<T>) -> read T {
  from stored

  stored.read(private_rows.read_as(board)) else panic("the board owns every private row")
}

// Every notice, by its id.
pub fn notices(db: State, user: User) -> List<(Text, Notice)> {
  db.notices.all().map(row => (row.key(), copy open(user, row.value())))
}
