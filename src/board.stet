// What the staff see of the notices.
import server/backend { User }
import ./access
import ./state { State }

pub data Card { key id: Text, title: Text }

export query open_work(user: User, db: State) -> List<Card> {
  access.notices(db, user).map(((id, saved)) => Card {
    id,
    title: saved.welsh.wording?.title else saved.english.wording?.title else "",
  })
}
