// What editors do. Each decision takes the notice as the editor saw it, so it can't fall on wording
// that they haven't read.
import calls { Seen }
import zone { LocalTime }
import server/backend { Tx, User }
import ./access
import ./council_time
import ./history { Event }
import ./notice { Details, Notice, Standing }
import ./rules
import ./saving
import ./stage
import ./state { Publication, State }
import ./times { Timer, Times }

pub data Decision { id: Text, standing: Standing }

// Without `down`, the notice keeps any time to come down that it has.
export mutation publish(
  user: User,
  edit db: State,
  edit tx: Tx,
  seen: Seen<Decision>,
  down: LocalTime? = none,
) {
  id = seen.value.id
  var decided = decide(db, tx, user, seen)
  check_can_go_up(db, id, decided)
  if down is not none {
    decided.times.down = timer_for(tx, down, decided.times.down, "down")
  }

  done = put_up(edit db, id, decided, tx.now)
  saving.save_content(edit db, edit tx, user, id, done, :published)
}

fn check_can_go_up(db: State, id: Str, decided: Notice) {
  match stage.of(decided, db.published.get(id)) {
    :ready | :scheduled | :ended => {}
    :published => fail calls.invalid("This pair is already published.")
    :archived => fail calls.invalid("This notice is archived. An editor has to restore it first.")
    :reconcile | :into_welsh | :into_english => {
      fail calls.invalid("A translator has to confirm the latest wording first.")
    }
  }
}

// Returns the notice as it's then to be saved. main.stet lists who may call this.
pub fn put_up(edit db: State, id: Str, decided: Notice, now: Moment) -> Notice {
  pair = decided.agreement?.pair else panic("a notice that's ready has been agreed")
  first_at = db.published.get(id)?.first_at else now
  until = decided.times.down?.at
  db.put_up(id, Publication { pair, topic: decided.details.topic, first_at, at: now, until })

  Notice {
    ..decided,
    // Its date has been met, and mustn't make a later revision look late.
    details: Details { ..decided.details, needed_by: none },
    times: Times { down: decided.times.down },
    is_cancelled: false,
    is_ended: false,
  }
}

export mutation take_down(user: User, edit db: State, edit tx: Tx, seen: Seen<Decision>) {
  id = seen.value.id
  decided = decide(db, tx, user, seen)
  if not db.published.has(id) { fail calls.invalid("This notice isn't on the public page.") }
  if decided.is_archived { panic("an archived notice isn't public") }
  db.take_down(id)
  saving.save(edit db, edit tx, user, id, Notice { ..decided, times: Times {} }, :taken_down)
}

// Sets or moves the time to go up. Without `down`, the notice then has no time to come down.
export mutation schedule(
  user: User,
  edit db: State,
  edit tx: Tx,
  seen: Seen<Decision>,
  up: LocalTime,
  down: LocalTime?,
) {
  id = seen.value.id
  decided = decide(db, tx, user, seen)
  check_can_go_up(db, id, decided)
  chosen = Times {
    up: timer_for(tx, up, decided.times.up, "up"),
    down: timer_for(tx, down, decided.times.down, "down"),
  }

  save_times(edit db, edit tx, user, id, Notice { ..decided, is_cancelled: false }, chosen)
}

export mutation cancel_schedule(user: User, edit db: State, edit tx: Tx, seen: Seen<Decision>) {
  id = seen.value.id
  decided = decide(db, tx, user, seen)
  if decided.times.up is none { fail calls.invalid("This notice isn't scheduled.") }
  if decided.is_archived { panic("archiving cancels a schedule") }
  cancelled = Notice { ..decided, times: decided.times.unscheduled(db.published.has(id)) }
  saving.save(edit db, edit tx, user, id, cancelled, :schedule_cancelled)
}

// Sets, moves or removes the time to come down.
export mutation set_down_time(
  user: User,
  edit db: State,
  edit tx: Tx,
  seen: Seen<Decision>,
  down: LocalTime?,
) {
  id = seen.value.id
  decided = decide(db, tx, user, seen)
  if not db.published.has(id) and decided.times.up is none {
    fail calls.invalid("This notice isn't public or scheduled.")
  }

  if decided.is_archived { panic("an archived notice isn't public or scheduled") }
  chosen = Times { ..decided.times, down: timer_for(tx, down, decided.times.down, "down") }
  save_times(edit db, edit tx, user, id, decided, chosen)
}

// A time that's sent as it already is stays in the name of whoever set it.
fn timer_for(tx: Tx, typed: LocalTime?, was: Timer?, field: Str) -> Timer? {
  at = council_time.moment_to_come(try typed, tx.now, field)
  if was?.at == at { was } else { Timer { at, editor_id: tx.user_id } }
}

fn save_times(edit db: State, edit tx: Tx, user: User, id: Str, decided: Notice, chosen: Times) {
  proved require db.stored(id) is some(was) and rules.has_same_texts(was, decided)
  proved require db.stored(id)?.details == decided.details

  if chosen.up is some(up) and chosen.down is some(down) and down.at <= up.at {
    fail calls.invalid("It has to come down later than it goes up.", field: "down")
  }

  if chosen == decided.times { return }
  event: Event = if chosen.up == decided.times.up { :down_time_changed } else { :scheduled }
  db.keep_up_until(id, chosen.down?.at)
  saving.save(edit db, edit tx, user, id, Notice { ..decided, times: chosen }, event)
}

// An archived notice leaves the board as it is, with any job that it has, until it's restored.
export mutation archive(user: User, edit db: State, edit tx: Tx, seen: Seen<Decision>) {
  id = seen.value.id
  decided = decide(db, tx, user, seen)
  if decided.is_archived { fail calls.invalid("This notice is already archived.") }
  if db.published.has(id) {
    fail calls.invalid("Take this notice off the public page first.")
  }

  archived = Notice {
    ..decided,
    is_archived: true,
    taken_by: none,
    times: Times {},
    is_cancelled: false,
  }

  saving.save(edit db, edit tx, user, id, archived, :archived)
}

export mutation restore(user: User, edit db: State, edit tx: Tx, seen: Seen<Decision>) {
  decided = decide(db, tx, user, seen)
  if not decided.is_archived { fail calls.invalid("This notice isn't archived.") }
  restored = Notice { ..decided, is_archived: false }
  saving.save(edit db, edit tx, user, seen.value.id, restored, :restored)
}

// Returns the notice with one more decision counted, if this is an editor who has seen it as it is.
fn decide(db: State, tx: Tx, user: User, seen: Seen<Decision>) -> Notice {
  access.permit(tx, :publish)
  id = seen.value.id
  saved = access.notice(db, user, id)
  seen.check_unchanged(Decision { id, standing: saved.standing() })

  // Visitors have lost it already, though timers.stet hasn't yet saved that.
  if saved.times.is_down_due(tx.now) {
    fail calls.invalid("This notice's time to come down has just passed, so nothing was done.")
  }

  saved.with_a_decision()
}
