// Carries out what an editor decided beforehand, once its time has come. Nobody is signed in here,
// so it makes no difference what has since become of their account.
import server/backend { Tx }
import server/jobs
import ./access
import ./notice { Notice }
import ./publishing
import ./saving
import ./stage
import ./state { database, State }
import ./times { Times }

// It goes on until the server stops, and begins with whatever fell due while that was off.
pub fn run() {
  jobs.when_due(database, db => db.notices.times(it => it.next_time), carry_out)
}

pub fn carry_out(edit db: State, edit tx: Tx, id: Str) {
  was = access.notice_that_is_due(db, tx, id)
  if was.is_archived { panic("archiving drops both times") }
  if was.times.is_down_due(tx.now) {
    come_down(edit db, edit tx, id, was)
  } else {
    go_up(edit db, edit tx, id, was)
  }
}

fn go_up(edit db: State, edit tx: Tx, id: Str, was: Notice) {
  timer = was.times.up else panic("one of its times is due")
  if stage.of(was, db.published.get(id)) is not :scheduled {
    panic("any change cancels a schedule")
  }

  done = publishing.put_up(edit db, id, was.with_a_decision(), tx.now)
  saving.save_timed(edit db, edit tx, id, was, done, :published, timer)
}

// If it's still scheduled, both its times passed while the server was off, and nothing goes up.
fn come_down(edit db: State, edit tx: Tx, id: Str, was: Notice) {
  done = Notice {
    ..was.with_a_decision(),
    times: Times {},
    is_cancelled: was.is_cancelled or was.times.up is not none,
    is_ended: stage.of(was, db.published.get(id)) is :published,
  }

  if db.published.has(id) {
    timer = was.times.down else panic("that time is due")
    db.take_down(id)
    saving.save_timed(edit db, edit tx, id, was, done, :taken_down, timer)
  } else {
    timer = was.times.up else panic("a notice that's to come down is public or scheduled")
    if timer.at > tx.now { panic("the time to go up is before the time to come down") }
    saving.save_timed(edit db, edit tx, id, was, done, :missed, timer)
  }
}
