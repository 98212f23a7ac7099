// What a translator can do about a notice's job.
import icons { Icon }
import messages
import ../../src/detail { Detail }
import ../../src/translating

table Say   | text: Literal? {
  take_job  | `Take this job`
  take_over | `Take over`
  give_back | `Give it back`
  translate | `Translate`
  reconcile | `Reconcile`
}

Say is translated

pub view TranslatorButtons(notice: Detail, my_id: Str) {
  if notice.job is some(job) and notice.stage is not :archived {
    <TakeJobButton notice={notice} my_id={my_id}/>
    <a class="button primary" href="/board/{notice.id}/job">
      <Icon name={icons.languages}/>
      {if job is :reconcile { say(:reconcile) } else { say(:translate) }}
    </a>
  }
}

pub view TakeJobButton(notice: Detail, my_id: Str) {
  live taker = notice.taken_by?.id

  if @taker == my_id {
    <button on.click={await Server.translating.give_back(notice.id)}>{say(:give_back)}</button>
  } else {
    <button on.click={await Server.translating.take_job(notice.id, @taker)}>
      {if @taker is none { say(:take_job) } else { say(:take_over) }}
    </button>
  }
}
