// When a notice is to come down.

// An editor's decision that takes effect later. They're whoever last set this time.
pub data Timer { at: Moment, editor_id: Text }

pub data Times { down: Timer? = none }

pub fn Times.is_down_due(self, now: Moment) -> Bool { @down is some(timer) and timer.at <= now }
