// When a notice is to go up and come down.

// An editor's decision that takes effect later. They're whoever last set this time.
pub data Timer { at: Moment, editor_id: Text }

pub data Times { up: Timer? = none, down: Timer? = none }

pub fn Times.next(self) -> Moment? {
  if @up is some(timer) { timer.at } else { @down?.at }
}

pub fn Times.is_up_due(self, now: Moment) -> Bool { @up is some(timer) and timer.at <= now }
pub fn Times.is_down_due(self, now: Moment) -> Bool { @down is some(timer) and timer.at <= now }

// A notice that's neither public nor scheduled has no time to come down.
pub fn Times.unscheduled(self, is_public: Bool) -> Times {
  Times { down: if is_public { @down } else { none } }
}
