// What an editor can decide about a notice. If it changes while it's on their screen, their next
// press is stopped and they're told.
import calls
import icons { Icon }
import messages
import widgets/dialog
import widgets/toasts
import ../../src/detail { Detail }
import ../../src/publishing
import ../../src/times { Times }
import ./dates

table Say                    | text: Literal? {
  publish                    | `Publish`
  publish_revision           | `Publish this revision`
  not_showing                | `To publish, go to the latest wording, and save or cancel any edit.`
  early_question(time: Text) | `Publish this before {time}?`
  early_detail               | `It's scheduled to go up by itself at that time. If you publish it now, visitors will see it at once.`
  publish_now                | `Publish now`
  keep_schedule              | `Keep the schedule`
  published                  | `Both languages are on the public page.`
  take_down                  | `Take down`
  take_down_question         | `Take this notice down?`
  take_down_detail           | `Visitors will stop seeing it in both languages. It stays on the board until it's archived.`
  archive                    | `Archive`
  restore                    | `Restore`
}

Say is translated

// Publish waits while the pair is behind another tab or an open editor, since the words on the
// screen then aren't the ones that would go up. It also waits while a time is being chosen, since
// it would ignore that time.
pub view EditorButtons(notice: Detail, is_pair_showing: Bool, is_choosing_time: Bool) {
  live decision = calls.deciding_on(notice.decision)

  if notice.stage is :archived {
    <button on.click={await Server.publishing.restore(@decision.seen)}>{say(:restore)}</button>
  } else if notice.published is none {
    <button on.click={await Server.publishing.archive(@decision.seen)}>{say(:archive)}</button>
  } else {
    <button
      on.click={
        if await confirm_taking_down() { await Server.publishing.take_down(@decision.seen) }
      }
    >
      {say(:take_down)}
    </button>
  }

  // Its label is the same once it's scheduled, or a colleague's schedule wouldn't stop a press.
  if can_be_published(notice) {
    <button
      class.primary={notice.stage is :ready}
      disabled={not is_pair_showing or is_choosing_time}
      on.click={
        if await confirm_if_scheduled(notice.times) {
          await Server.publishing.publish(@decision.seen)
          toasts.show(say(:published), kind: :success)
        }
      }
    >
      <Icon name={icons.globe}/>
      {if notice.published is none { say(:publish) } else { say(:publish_revision) }}
    </button>
    if not is_pair_showing { <p class="aside">{say(:not_showing)}</p> }
  }
}

pub fn can_be_published(notice: Detail) -> Bool { notice.stage is :ready | :scheduled | :ended }

fn confirm_if_scheduled(times: Times) -> Bool {
  at = times.up?.at else return true
  await dialog.confirm(
    say(:early_question(dates.minute_in_short(at))),
    detail: say(:early_detail),
    accept: say(:publish_now),
    decline: say(:keep_schedule),
    is_destructive: true,
  )
}

fn confirm_taking_down() -> Bool {
  await dialog.confirm(
    say(:take_down_question),
    detail: say(:take_down_detail),
    accept: say(:take_down),
    is_destructive: true,
  )
}
