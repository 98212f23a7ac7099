// What editors do. Each decision takes the notice as the editor saw it, so it can't fall on wording
// that they haven't read.
import calls { Seen }
import zone { LocalTime }
import server/backend { Tx, User }
import ./access
import ./council_time
import ./notice { Details, Notice, Standing }
import ./saving
import ./stage
import ./state { Publication, State }
import ./times { Timer, Times }

pub data Decision { id: Text, standing: Standing }

// Without `down`, the notice keeps any time to come down that it has.
export mutation publish(
  user: User,
  edit db: State,
  edit tx: Tx,
  seen: Seen<Decision>,
  down: LocalTime? = none,
) {
  id = seen.value.id
  var decided = decide(db, tx, user, seen)
  earlier = db.published.get(id)
  match stage.of(decided, earlier) {
    :ready | :ended => {}
    :published => fail calls.invalid("This pair is already published.")
    :archived => fail calls.invalid("This notice is archived. An editor has to restore it first.")
    :reconcile | :into_welsh | :into_english => {
      fail calls.invalid("A translator has to confirm the latest wording first.")
    }
  }

  if down is not none {
    decided.times.down = timer_for(tx, down, decided.times.down, "down")
  }

  pair = decided.agreement?.pair else panic("a notice that's ready has been agreed")
  first_at = earlier?.first_at else tx.now
  db.put_up(id, Publication {
    pair,
    topic: decided.details.topic,
    first_at,
    at: tx.now,
    until: decided.times.down?.at,
  })

  // Its date has been met, and mustn't make a later revision look late.
  done = Notice {
    ..decided,
    details: Details { ..decided.details, needed_by: none },
    is_ended: false,
  }

  saving.save_content(edit db, edit tx, user, id, done, :published)
}

export mutation take_down(user: User, edit db: State, edit tx: Tx, seen: Seen<Decision>) {
  id = seen.value.id
  decided = decide(db, tx, user, seen)
  if not db.published.has(id) { fail calls.invalid("This notice isn't on the public page.") }
  db.take_down(id)
  saving.save(edit db, edit tx, user, id, Notice { ..decided, times: Times {} }, :taken_down)
}

// Sets, moves or removes the time to come down.
export mutation set_down_time(
  user: User,
  edit db: State,
  edit tx: Tx,
  seen: Seen<Decision>,
  down: LocalTime?,
) {
  id = seen.value.id
  decided = decide(db, tx, user, seen)
  if not db.published.has(id) { fail calls.invalid("This notice isn't public or scheduled.") }
  chosen = Times { ..decided.times, down: timer_for(tx, down, decided.times.down, "down") }
  if chosen == decided.times { return }
  db.keep_up_until(id, chosen.down?.at)
  saving.save(edit db, edit tx, user, id, Notice { ..decided, times: chosen }, :down_time_changed)
}

// A time that's sent as it already is stays in the name of whoever set it.
fn timer_for(tx: Tx, typed: LocalTime?, was: Timer?, field: Str) -> Timer? {
  at = council_time.moment_to_come(try typed, tx.now, field)
  if was?.at == at { was } else { Timer { at, editor_id: tx.user_id } }
}

// An archived notice leaves the board as it is, with any job that it has, until it's restored.
export mutation archive(user: User, edit db: State, edit tx: Tx, seen: Seen<Decision>) {
  id = seen.value.id
  decided = decide(db, tx, user, seen)
  if decided.is_archived { fail calls.invalid("This notice is already archived.") }
  if db.published.has(id) {
    fail calls.invalid("Take this notice off the public page first.")
  }

  archived = Notice { ..decided, is_archived: true, taken_by: none }
  saving.save(edit db, edit tx, user, id, archived, :archived)
}

export mutation restore(user: User, edit db: State, edit tx: Tx, seen: Seen<Decision>) {
  decided = decide(db, tx, user, seen)
  if not decided.is_archived { fail calls.invalid("This notice isn't archived.") }
  restored = Notice { ..decided, is_archived: false }
  saving.save(edit db, edit tx, user, seen.value.id, restored, :restored)
}

// Returns the notice with one more decision counted, if this is an editor who has seen it as it is.
fn decide(db: State, tx: Tx, user: User, seen: Seen<Decision>) -> Notice {
  access.permit(tx, :publish)
  id = seen.value.id
  saved = access.notice(db, user, id)
  seen.check_unchanged(Decision { id, standing: saved.standing() })

  // Visitors have lost it already, though timers.stet hasn't yet saved that.
  if saved.times.is_down_due(tx.now) {
    fail calls.invalid("This notice's time to come down has just passed, so nothing was done.")
  }

  Notice { ..saved, decision_count: saved.decision_count + 1 }
}
