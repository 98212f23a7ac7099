// All that the staff see of one notice.
import server/backend { Now, User }
import ../share/topics { Topic }
import ../share/typed_text { Note }
import ../share/wording { Job, Pair, Texts, Versions }
import ./access
import ./account { name_of }
import ./history { Change, DetailsChange, Event, TimesChange }
import ./notice { Details, Notice }
import ./publishing { Decision }
import ./stage { Stage }
import ./state { State }
import ./times { Times }

pub data HistoryItem {
  key id: Text,
  event: Event,
  name: Text,
  at: Moment,
  note: Note?,
  changes: List<Change>,
  details: DetailsChange?,
  times: TimesChange?,
  due: Moment?,
  original_id: Text?,  // in the entry that begins a copy's history
}

// Anyone on the staff can add to a history without end, so no reply may hold all of one.
pub type HistoryItems = List<HistoryItem> where it.size <= 50

// Newest first. `older` is the cursor for the next page, if there is one.
pub data HistoryPage { items: HistoryItems, older: Text? }

pub data Colleague { id: Text, name: Text }

pub data Detail {
  id: Text,
  stage: Stage,
  details: Details,
  times: Times,
  is_cancelled: Bool,
  texts: Texts,
  versions: Versions,
  job: Job?,
  taken_by: Colleague?,
  agreed: Pair?,
  agreement_count: Int,
  published: Pair?,
  published_topic: Topic?,
  decision: Decision,
  history: HistoryPage,  // the newest page
}

export query get(user: User, db: State, now: Now, id: Text) -> Detail {
  saved = access.notice(db, user, id)
  publication = db.public_at(now, id)
  Detail {
    id,
    stage: stage.of(saved, db.published.get(id)),
    details: saved.details,
    times: saved.times,
    is_cancelled: saved.is_cancelled,
    texts: Texts { welsh: saved.welsh.wording, english: saved.english.wording },
    versions: saved.versions(),
    job: saved.job(),
    taken_by: saved.taken_by.map(taker => Colleague { id: taker, name: name_of(db, taker) }),
    agreed: saved.agreement?.pair,
    agreement_count: saved.agreement_count(),
    published: publication?.pair,
    published_topic: publication?.topic,
    decision: Decision { id, standing: saved.standing() },
    history: history_page(user, db, id, saved, ""),
  }
}

export query older_history(user: User, db: State, id: Text, cursor: Text) -> HistoryPage {
  history_page(user, db, id, access.notice(db, user, id), cursor)
}

fn history_page(user: User, db: State, id: Str, saved: Notice, cursor: Str) -> HistoryPage {
  page = db.history.all().under(id).reversed().page(cursor, 50, ((_, entry_id), stored) => {
    entry = access.open(user, stored)
    HistoryItem {
      id: entry_id,
      event: entry.event,
      name: name_of(db, entry.user_id),
      at: entry.at,
      note: entry.note,
      changes: entry.changes,
      details: entry.details,
      times: entry.times,
      due: entry.due,
      original_id: if entry.event is :copied { saved.copied_from } else { none },
    }
  })

  HistoryPage { items: page.items, older: page.next }
}
