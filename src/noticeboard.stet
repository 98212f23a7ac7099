// What visitors see. It all comes from `db.published`, and so is the same for everyone.
import calls
import server/backend { User }
import ../share/topics { Topic }
import ../share/wording { Pair }
import ./access
import ./state { Publication, State }

pub data PublicNotice { key id: Text, pair: Pair, topic: Topic, at: Moment, is_update: Bool }

export query get(_user: User?, db: State, id: Text) -> PublicNotice by anyone {
  claim never uses access.open
  claim succeeds == (db.published.row(id) is not none)
  claim if succeeds { db.published.row(id)?.pair == result.pair }

  up = db.published.get(id) else fail calls.not_found("There's no such notice.")
  shown(id, up)
}

fn shown(id: Str, up: Publication) -> PublicNotice {
  PublicNotice { id, pair: up.pair, topic: up.topic, at: up.at, is_update: up.at != up.first_at }
}
