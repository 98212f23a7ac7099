// Carries out what an editor decided beforehand, once its time has come. Nobody is signed in here,
// so it makes no difference what has since become of their account.
import server/backend { Tx }
import server/jobs
import ./access
import ./notice { Notice }
import ./saving
import ./stage
import ./state { database, State }
import ./times { Times }

// It goes on until the server stops, and begins with whatever fell due while that was off.
pub fn run() {
  jobs.when_due(database, db => db.notices.times(it => it.next_time), carry_out)
}

pub fn carry_out(edit db: State, edit tx: Tx, id: Str) {
  was = access.notice_that_is_due(db, tx, id)
  timer = was.times.down else panic("a notice that's due has a time")
  if not db.published.has(id) { panic("a notice that has a time to come down is public") }
  now = Notice {
    ..was,
    times: Times {},
    is_ended: stage.of(was, db.published.get(id)) is :published,
    decision_count: was.decision_count + 1,
  }

  db.take_down(id)
  saving.save_timed(edit db, edit tx, id, was, now, :taken_down, timer)
}
