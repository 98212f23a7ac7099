// Where an editor sets a notice's times. The forms aren't dialogs, so that the pair stays in view.
import browser
import calls
import form_state
import icons { Icon }
import messages
import widgets/toasts
import ../../src/detail { Detail }
import ../../src/publishing
import ../../src/times { Timer }
import ./dates
import ./editor_buttons { can_be_published }
import ./layout { Field }

table Say         | text: Literal? {
  schedule        | `Schedule`
  change_times    | `Change the times`
  cancel_schedule | `Cancel the schedule`
  publish_until   | `Publish until…`
  down_time       | `Time to come down`
  goes_up         | `Goes up (UK time)`
  comes_down      | `Comes down (UK time)`
  may_come_down   | `Comes down (UK time, optional)`
  if_blank        | `With no time to come down, it stays up until an editor takes it down.`
  save_schedule   | `Save the schedule`
  publish_now     | `Publish now`
  save            | `Save the time`
  close           | `Close`
  published       | `Both languages are on the public page.`
}

Say is translated

pub type TimeForm = schedule | publish_until | down_time

// A scheduled notice's time to come down is changed along with its time to go up.
fn is_offered(kind: TimeForm, notice: Detail) -> Bool {
  match kind {
    :schedule | :publish_until => can_be_published(notice)
    :down_time => notice.published is not none and notice.stage is not :scheduled
  }
}

fn label_of(kind: TimeForm, notice: Detail) -> Text {
  say(match kind {
    :schedule => if notice.stage is :scheduled { :change_times } else { :schedule }
    :publish_until => :publish_until
    :down_time => :down_time
  })
}

pub view TimeControls(notice: Detail, is_pair_showing: Bool, edit open: TimeForm?) {
  live decision = calls.deciding_on(notice.decision)
  live offered = TimeForm.all.filter(kind => is_offered(kind, notice))

  // Otherwise it would come back, with its typing, for a pair that was agreed later.
  task close_a_form_that_no_longer_fits {
    restart on @offered

    if @open is some(kind) and not @offered.has(kind) { @open = none }
  }

  task bring_back_a_form_that_was_left {
    left = @left_forms.swap_remove(notice.id) else return
    if not @offered.has(left.kind) { return }
    @open = left.kind
    for (field, text) in left.typed { await form_state.enter("times", field.name, text) }
  }

  if @open is some(kind) and @offered.has(kind) {
    <form
      id="times"
      key={kind}
      aria-label={label_of(kind, notice)}
      data-never-store=""
      on.submit={
        match kind {
          :schedule => await Server.publishing.schedule(@decision.seen, form)
          :down_time => await Server.publishing.set_down_time(@decision.seen, form)
          :publish_until => {
            await Server.publishing.publish(@decision.seen, form)
            toasts.show(say(:published), kind: :success)
          }
        }

        if @open == kind { @open = none }
      }
    >
      <TimeFields kind={kind} notice={notice}/>
      <footer>
        <button class="primary" disabled={kind is not :down_time and not is_pair_showing}>
          {say(match kind {
            :schedule => :save_schedule
            :publish_until => :publish_now
            :down_time => :save
          })}
        </button>
        <button type="button" on.click={@open = none}>{say(:close)}</button>
      </footer>
    </form>
  } else if not @offered.is_empty() {
    <div class="row">
      if notice.stage is :scheduled {
        <button on.click={await Server.publishing.cancel_schedule(@decision.seen)}>
          {say(:cancel_schedule)}
        </button>
      }
      for kind in @offered key kind {
        <button disabled={kind is not :down_time and not is_pair_showing} on.click={@open = kind}>
          if kind is :schedule { <Icon name={icons.calendar_clock}/> }
          {label_of(kind, notice)}
        </button>
      }
    </div>
  }
}

// A form that's left is read by its fields' ids, and filled in again by their names. So each field
// below has a case here, which is spelled as its `name` is.
table TimeField | element_id: Literal {
  up            | "up-time"
  down          | "down-time"
}

view TimeFields(kind: TimeForm, notice: Detail) {
  <div class="fields">
    if kind is :schedule {
      <Field
        label={say(:goes_up)}
        id={TimeField.up.element_id}
        name="up"
        type="datetime-local"
        value={as_typed(notice.times.up)}
        required
        autofocus
      />
    }
    <Field
      label={if kind is :publish_until { say(:comes_down) } else { say(:may_come_down) }}
      id={TimeField.down.element_id}
      name="down"
      type="datetime-local"
      value={as_typed(notice.times.down)}
      required={kind is :publish_until}
      autofocus={kind is not :schedule}
    />
  </div>
  if kind is not :publish_until { <p class="aside">{say(:if_blank)}</p> }
}

fn as_typed(timer: Timer?) -> Text {
  at = timer?.at else return ""
  "{dates.day_of(at)}T{dates.clock_at(at)}"
}

// ## Keeping a form while its screen is left

// `typed` has the text of each field that was changed.
data LeftForm { kind: TimeForm, typed: List<(TimeField, Text)> }

// By notice. They're only in memory, since a time that's being typed is never stored.
var left_forms = Map<Text, LeftForm>()

// No script can read such a field, so its form can't be kept.
pub fn has_half_typed_time() -> Bool {
  TimeField.all.any(field => input_for(field)?.validity.bad_input == true)
}

// Keeps the open form until its screen is next opened.
pub fn keep_for_return(notice: Detail, kind: TimeForm) {
  var typed = List<(TimeField, Text)>()
  for (field, saved) in [(TimeField.up, notice.times.up), (TimeField.down, notice.times.down)] {
    input = input_for(field) else continue
    if input.value != as_typed(saved) { typed.push((field, input.value)) }
  }

  @left_forms[notice.id] = LeftForm { kind, typed }
}

// Returns none unless the open form has that field.
fn input_for(field: TimeField) -> HTMLInputElement? {
  document.get_element_by_id(field.element_id)?.as<HTMLInputElement>()
}
