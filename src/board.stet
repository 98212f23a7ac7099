// The staff's lists of notices.
import fields
import text_search
import time
import extra/data_table { Query, ServerPage }
import server/backend { User }
import ../share/topics { Topic }
import ./access
import ./account { name_of }
import ./history { Event }
import ./notice { Notice }
import ./searching
import ./stage { Stage }
import ./state { State }
import ./times { Times }

pub data Activity { event: Event, name: Text, at: Moment }

// A title is none if that language hasn't been written yet. `is_mine` says that the user drafted
// the notice, or has taken its job.
pub data Card {
  key id: Text,
  stage: Stage,
  welsh_title: Text?,
  english_title: Text?,
  topic: Topic,
  needed_by: time.Date?,
  times: Times,
  is_cancelled: Bool,
  is_public: Bool,
  is_mine: Bool,
  taken_by: Text?,
  latest: Activity,
}

pub Card is fields.Fields

// The notices that wait for a translator, an editor or their time. In each lane the soonest to go
// up come first, then the soonest needed, and then those that have gone longest untouched.
export query open_work(user: User, db: State) -> List<Card> {
  var cards = cards_where(user, db, (_, stage) => stage is not :published | :ended | :archived)
  cards.sort_by(
    card => (card.needed_by is none, card.needed_by else time.date(card.latest.at), card.latest.at)
  )
  cards.sort_by(card => card.times.up?.at else Moment.epoch())
  cards
}

// One page of all the notices, including the published and the archived.
export query search(user: User, db: State, query: Query) -> ServerPage<Card> {
  words = searching.words_of(query.search)
  (topics, stages) = (query.filter_values("topic"), query.filter_values("stage"))
  var cards = cards_where(user, db, (saved, at_stage) => {
    (topics.is_empty() or topics.has(saved.details.topic.name))
      and (stages.is_empty() or stages.has(at_stage.name))
      and searching.has_all(words, saved.welsh.wording, saved.english.wording)
  })

  order = query.order("-changed")
  match order.field {
    "welsh_title" => cards.sort_by(card => text_search.fold(card.welsh_title else ""))
    "english_title" => cards.sort_by(card => text_search.fold(card.english_title else ""))
    "stage" => cards.sort_by(card => Int(card.stage))
    else => cards.sort_by(card => card.latest.at)
  }

  if order.is_descending { cards.reverse() }
  query.page_of(cards)
}

fn cards_where(user: User, db: State, is_wanted: fn(Notice, Stage) -> Bool) -> List<Card> {
  var cards = List<Card>()
  for row in db.notices.all() {
    (id, stored) = (row.key(), row.value())
    saved = access.open(user, stored)
    at_stage = stage.of(saved, db.published.get(id))
    if is_wanted(saved, at_stage) { cards.push(card_of(user, db, id, saved, at_stage)) }
  }

  cards
}

fn card_of(user: User, db: State, id: Str, saved: Notice, at_stage: Stage) -> Card {
  Card {
    id,
    stage: at_stage,
    welsh_title: saved.welsh.wording?.title,
    english_title: saved.english.wording?.title,
    topic: saved.details.topic,
    needed_by: saved.details.needed_by,
    times: saved.times,
    is_cancelled: saved.is_cancelled,
    is_public: db.published.has(id),
    is_mine: saved.author_id == user.id or saved.taken_by == user.id,
    taken_by: saved.taken_by.map(taker => name_of(db, taker)),
    latest: latest_activity(user, db, id),
  }
}

fn latest_activity(user: User, db: State, id: Str) -> Activity {
  newest = db.history.all().under(id).reversed().limit(1).values()
  entry = access.open(user, newest.first() else panic("drafting a notice begins its history"))
  Activity { event: entry.event, name: name_of(db, entry.user_id), at: entry.at }
}
