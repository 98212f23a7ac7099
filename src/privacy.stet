// Proves that the public page depends on nothing but what's published. Nothing calls these
// functions. Add one for each new query that says `by anyone`.
import server/backend { Now, User }
import ../share/topics { Topic }
import ./noticeboard
import ./state { State }

// A refusal can give away as much as a reply.
type Outcome<T, E> = replied(T) | refused(E)

fn outcome<T, E>(ask: fn() -> T fails E) -> Outcome<T, E> {
  :replied(ask() catch refusal { return :refused(refusal) })
}

// `other` has any drafts, history, names and glossary at all, or none.
pub fn a_notice_shows_nothing_unpublished(
  user: User?,
  db: State,
  other: State,
  now: Now,
  id: Text,
) -> ProofOnly<Bool> fails nothing {
  claim result

  here = outcome(() => noticeboard.get(user, db, now, id))
  there = outcome(() => noticeboard.get(user, other, now, id))
  proof_only(not identical(db.published, other.published) or identical(here, there))
}

pub fn the_list_shows_nothing_unpublished(
  user: User?,
  db: State,
  other: State,
  now: Now,
  search: Text,
  topic: Topic?,
  page: Int,
) -> ProofOnly<Bool> fails nothing {
  claim result

  here = outcome(() => noticeboard.list(user, db, now, search, topic, page))
  there = outcome(() => noticeboard.list(user, other, now, search, topic, page))
  proof_only(not identical(db.published, other.published) or identical(here, there))
}
