// How one notice may change, from what it `was` to what it is `now`. `State.rules` holds every
// change to these. They read the fields themselves, so that they don't share a slip in notice.stet.
// The headings are those in state.stet.
import ../share/typed_text { Note, is_one_line, looks_blank }
import ../share/wording { Pair }
import ./history { Entry, Event }
import ./notice { Details, Notice, Side }
import ./state { Publication }
import ./times { Timer, Times }

// ## Drafts and copies

pub fn is_newly_copied(was: Notice, now: Notice) -> Bool { now.copied_from != was.copied_from }

// A copy has its original's texts, with their agreement and any job, and its topic. It has nothing
// else of the original's, even a field that's added later.
pub fn starts_as_a_copy(original: Notice, now: Notice) -> Bool {
  now == Notice {
    author_id: now.author_id,
    details: Details { topic: original.details.topic },
    welsh: original.welsh,
    english: original.english,
    agreement: original.agreement,
    copied_from: now.copied_from,
  }
}

// ## Edits, jobs and confirmations

pub fn is_newly_agreed(was: Notice, now: Notice) -> Bool { now.agreement != was.agreement }

// Outside a confirmation, a side either stays just as it was or is marked as edited.
pub fn edits_open_a_job(was: Notice, now: Notice) -> Bool {
  is_newly_agreed(was, now)
    or ((now.welsh == was.welsh or now.welsh.is_edited)
      and (now.english == was.english or now.english.is_edited))
}

pub fn versions_count_changes(was: Notice, now: Notice) -> Bool {
  is_counted(was.welsh, now.welsh) and is_counted(was.english, now.english)
}

fn is_counted(was: Side, now: Side) -> Bool {
  now.version > was.version or (now.version == was.version and now.wording == was.wording)
}

// An editor's screen is known to be out of date by these counts, so neither may ever come back.
pub fn counts_go_up(was: Notice, now: Notice) -> Bool {
  now.decision_count >= was.decision_count
    and (not is_newly_agreed(was, now)
      or (now.agreement?.number else 0) > (was.agreement?.number else 0))
}

pub fn is_confirmed_as_opened(was: Notice, now: Notice) -> Bool {
  if not is_newly_agreed(was, now) { return true }
  opened = now.agreement?.opened else return false
  opened.welsh == was.welsh.version and opened.english == was.english.version
}

pub fn double_edits_are_reconciled(was: Notice, now: Notice) -> Bool {
  if not (is_newly_agreed(was, now) and was.welsh.is_edited and was.english.is_edited) {
    return true
  }

  now.agreement is some(agreement) and agreement.reconciliation is not none
}

pub fn translation_keeps_its_source(was: Notice, now: Notice) -> Bool {
  if not is_newly_agreed(was, now) { return true }
  (was.english.is_edited or now.welsh.wording == was.welsh.wording)
    and (was.welsh.is_edited or now.english.wording == was.english.wording)
}

// A side that isn't marked as edited says just what was agreed.
pub fn matches_its_agreement(notice: Notice) -> Bool {
  (notice.welsh.is_edited or notice.welsh.wording == notice.agreement?.pair.welsh)
    and (notice.english.is_edited or notice.english.wording == notice.agreement?.pair.english)
}

// ## Archiving

// Restoring is a decision, and changes nothing else.
pub fn stays_as_archived(was: Notice, now: Notice) -> Bool {
  not was.is_archived
    or now == Notice { ..was, is_archived: now.is_archived, decision_count: now.decision_count }
}

// ## The public page

pub fn is_agreed_as(notice: Notice, pair: Pair) -> Bool {
  notice.agreement?.pair == pair and not notice.welsh.is_edited and not notice.english.is_edited
}

pub fn has_same_texts(was: Notice, now: Notice) -> Bool {
  now.welsh == was.welsh and now.english == was.english and now.agreement == was.agreement
}

// Whether an editor set a time, which has come by `at`, for the public page to have `now`.
pub fn was_decided_beforehand(was: Notice, now: Publication?, at: Moment) -> Bool {
  up = now else return has_come(was.times.down, at)
  has_come(was.times.up, at)
    and not has_come(was.times.down, at)
    and up.topic == was.details.topic
    and up.until == was.times.down?.at
}

// What an event in a notice's history means for visitors.
pub fn names_the_public_change(event: Event, was: Publication?, now: Publication?) -> Bool {
  match event {
    :published => now is not none and as_shown(now) != as_shown(was)
    :scheduled | :down_time_changed => as_shown(now) == as_shown(was)
    :taken_down => was is not none and now is none
    else => now == was
  }
}

// A new time to come down doesn't change what visitors see.
pub fn as_shown(row: Publication?) -> Publication? { Publication { ..try row, until: none } }

// ## Times to go up and come down

fn has_come(timer: Timer?, at: Moment) -> Bool { timer is some(set) and set.at <= at }

pub fn sets_no_time(was: Times, now: Times) -> Bool {
  (now.up is none or now.up == was.up) and (now.down is none or now.down == was.down)
}

pub fn sets_times_as(was: Times, now: Times, user_id: Str, at: Moment) -> Bool {
  is_set_as(was.up, now.up, user_id, at) and is_set_as(was.down, now.down, user_id, at)
}

fn is_set_as(was: Timer?, now: Timer?, user_id: Str, at: Moment) -> Bool {
  timer = now else return true
  now == was or (timer.editor_id == user_id and timer.at > at)
}

fn has_job(notice: Notice) -> Bool { notice.welsh.is_edited or notice.english.is_edited }

// `has_fit_times` rules out a scheduled notice that has a job, but a proof starts from any rows.
pub fn stays_as_scheduled(was: Notice, now: Notice) -> Bool {
  now.times.up is none
    or (has_same_texts(was, now) and now.details == was.details)
    or (was.times.up is not none and has_job(was))
}

pub fn allows_times(event: Event, was: Times, now: Times) -> Bool {
  match event {
    :scheduled => now.up is not none and now.up != was.up
    :down_time_changed => now.up == was.up
    :published => now.up is none
    :schedule_cancelled | :edited | :details_changed => now.up is none and sets_no_time(was, now)
    :taken_down | :archived | :missed => now == Times {}
    else => now == was
  }
}

pub fn gives_times(entry: Entry, was: Times, now: Times) -> Bool {
  if was == now { return entry.times is none }
  entry.times?.before == was and entry.times?.after == now
}

pub fn has_fit_times(notice: Notice, publication: Publication?) -> Bool {
  Times { up, down } = notice.times
  if up is some(timer) and (has_job(notice) or notice.is_archived or has_come(down, timer.at)) {
    return false
  }

  // Visitors' queries go by `until`, so that has to be the notice's own time to come down.
  if publication is some(row) { row.until == down?.at } else { up is not none or down is none }
}

// ## The history

// An entry names whoever made the change, or else the editor whose time has come.
pub fn is_signed(entry: Entry, user_id: Str, was: Times) -> Bool {
  due = entry.due else return entry.user_id == user_id
  timer = some(Timer { at: due, editor_id: entry.user_id })
  due <= entry.at and match entry.event {
    :published | :missed => was.up == timer
    :taken_down => was.down == timer
    else => false
  }
}

pub fn is_for_editors(event: Event) -> Bool {
  event is :published | :taken_down | :scheduled | :schedule_cancelled | :down_time_changed
    | :missed
}

pub fn names_the_change(event: Event, note: Note?, was: Notice, now: Notice) -> Bool {
  if is_newly_copied(was, now) { return event is :copied and note is none }
  is_reworded = now.welsh != was.welsh or now.english != was.english
  event is not :copied
    and (event is :confirmed | :reconciled) == is_newly_agreed(was, now)
    and (event is :drafted | :edited) == (is_reworded and not is_newly_agreed(was, now))
    and (event is :reconciled)
      == (is_newly_agreed(was, now) and was.welsh.is_edited and was.english.is_edited)
    and (event is not :reconciled or note == now.agreement?.reconciliation)
    and (event is :archived) == (now.is_archived and not was.is_archived)
    and (event is :restored) == (was.is_archived and not now.is_archived)
}

// ## Topics and dates

// What an event may do to the topic and the date of a notice that's already there.
pub fn allows_details(event: Event, was: Details, now: Details) -> Bool {
  match event {
    :details_changed => true
    :published => now == Details { ..was, needed_by: none }
    else => now == was
  }
}

// `was` is none for a new notice, whose first topic and date aren't a change.
pub fn gives_details(entry: Entry, was: Details?, now: Details) -> Bool {
  if was is none or was == now { return entry.details is none }
  entry.details?.before == was and entry.details?.after == now
}

// ## What may be typed

// Every note and every new wording is in an entry, and what was saved earlier isn't.
pub fn has_nothing_blank(entry: Entry) -> Bool {
  not (entry.note is some(note) and looks_blank(note)) and entry.changes.all(change => {
    not looks_blank(change.after.title) and not looks_blank(change.after.body)
  })
}

pub fn has_one_line_titles(entry: Entry) -> Bool {
  entry.changes.all(change => is_one_line(change.after.title))
}
