// The record of what has happened to a notice, which is only ever added to.
import ../share/typed_text { Note }
import ../share/wording { Language, Wording }
import ./notice { Details, Notice }
import ./times { Times }

pub type Event =
  | drafted
  | edited
  | confirmed
  | reconciled
  | commented
  | details_changed
  | job_taken
  | job_given_back
  | published
  | taken_down
  | archived
  | restored
  | scheduled  // or moved
  | schedule_cancelled
  | down_time_changed
  | missed  // Both its times passed before it could go up.
  | copied  // It began as a copy. The original gets no entry.

// One language's wording before and after an event. `version` is the one that the event made.
pub data Change { key language: Language, before: Wording?, after: Wording, version: Int }

pub data DetailsChange { before: Details, after: Details }
pub data TimesChange { before: Times, after: Times }

pub data Entry {
  event: Event,
  user_id: Text,
  at: Moment,
  note: Note?,
  changes: List<Change>,
  details: DetailsChange? = none,  // An early release's entries have none, whatever they changed.
  times: TimesChange? = none,
  due: Moment? = none,  // the time that `user_id` had set, if they decided this beforehand
}

pub fn changes_between(was: Notice, now: Notice) -> List<Change> {
  // The rules call this too, so only these claims would notice a slip in it.
  claim every change in result {
    change.before == was.side(change.language).wording
      and some(change.after) == now.side(change.language).wording
      and change.version == now.side(change.language).version
  }

  claim every language: Language {
    wording = now.side(language).wording
    (any change in result { change.language == language })
      == (wording is not none and wording != was.side(language).wording)
  }

  Language.all.filter_map(language => {
    (before, after) = (was.side(language), now.side(language))
    if before.wording == after.wording { return none }
    Change { language, before: before.wording, after: try after.wording, version: after.version }
  })
}

pub fn details_between(before: Details, after: Details) -> DetailsChange? {
  if before == after { none } else { DetailsChange { before, after } }
}

pub fn times_between(before: Times, after: Times) -> TimesChange? {
  if before == after { none } else { TimesChange { before, after } }
}
