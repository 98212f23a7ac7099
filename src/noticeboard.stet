// What visitors see. It all comes from `db.published`, and so is the same for everyone.
import calls
import server/backend { Now, User }
import ../share/topics { Topic }
import ../share/wording { Pair }
import ./access
import ./searching
import ./state { Publication, State }

pub data PublicNotice { key id: Text, pair: Pair, topic: Topic, at: Moment, is_update: Bool }

// `page` is the one that was asked for, or the nearest that there is.
pub data Found { notices: List<PublicNotice>, total: Int, page: Int, has_older: Bool }

const page_size = 20

spec fn is_as_published(db: State, now: Moment, notice: PublicNotice) -> Bool {
  db.published.row(notice.id) is some(up)
    and notice.pair == up.pair
    and notice.topic == up.topic
    and notice.at == up.at
    and not (up.until is some(end) and end <= now)
}

// The latest to be published or updated come first.
export query list(
  _user: User?,
  db: State,
  now: Now,
  search: Text,
  topic: Topic?,
  page: Int,
) -> Found by anyone {
  claim never uses access.open
  claim if succeeds {
    every notice in result.notices { is_as_published(db, now, notice) }
  }

  words = searching.words_of(search)
  var matches = List<(Moment, Text)>()
  for row in db.published.all() {
    up = row.value()
    if up.is_up_at(now)
        and (topic is none or topic == up.topic)
        and searching.has_all(words, up.pair.welsh, up.pair.english) {
      matches.push((up.at, row.key()))
    }
  }

  matches.sort()
  matches.reverse()
  nearest = page.clamp(1, max(1, matches.size.ceil_div(page_size)))
  end = min(nearest * page_size, matches.size)
  ids = matches[(nearest - 1) * page_size..end].map(((_, id)) => copy id)
  Found {
    notices: read_all(db, now, ids),
    total: matches.size,
    page: nearest,
    has_older: end < matches.size,
  }
}

fn read_all(db: State, now: Moment, ids: [Text]) -> List<PublicNotice> {
  ids.filter_map(id => shown(id, try db.public_at(now, id)))
}

export query get(_user: User?, db: State, now: Now, id: Text) -> PublicNotice by anyone {
  claim never uses access.open
  claim succeeds
    == (db.published.row(id) is some(up) and not (up.until is some(end) and end <= now))
  claim if succeeds { result.id == id and is_as_published(db, now, result) }

  up = db.public_at(now, id) else fail calls.not_found("There's no such notice.")
  shown(id, up)
}

fn shown(id: Str, up: Publication) -> PublicNotice {
  PublicNotice { id, pair: up.pair, topic: up.topic, at: up.at, is_update: up.at != up.first_at }
}
