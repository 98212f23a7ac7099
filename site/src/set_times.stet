// The times that an editor has set for a notice, as its card and its screens give them.
import icons { Icon }
import messages
import ../../src/times { Times }
import ./dates

table Say                | text: Literal? {
  goes_up(time: Text)    | `Goes up at {time}`
  comes_down(time: Text) | `Comes down at {time}`
  cancelled              | `Its schedule was cancelled`
}

Say is translated

pub view SetTimes(times: Times, is_cancelled: Bool) {
  <div class="set-times">
    if is_cancelled {
      <p class="cancelled"><Icon name={icons.calendar_off}/>{say(:cancelled)}</p>
    }
    if times.up is some(up) {
      <p><Icon name={icons.arrow_up_from_line}/>{say(:goes_up(dates.minute_in_short(up.at)))}</p>
    }
    if times.down is some(down) {
      <p>
        <Icon name={icons.arrow_down_to_line}/>{say(:comes_down(dates.minute_in_short(down.at)))}
      </p>
    }
  </div>
}
