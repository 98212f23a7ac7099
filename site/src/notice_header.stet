// The top of a notice's screen, which says what it is and what it's waiting for.
import icons { Icon }
import locale
import messages
import ../../share/wording { Language }
import ../../src/detail { Detail }
import ./marks { NeededBy, StageMark }
import ./names
import ./set_times { SetTimes }

table Say                             | text: Literal? {
  public                              | `On the public page`
  not_public                          | `Not public`
  reconcile                           | `Both languages have new wording, so a translator has to reconcile them.`
  into_welsh                          | `The English has new wording, and is waiting for its Welsh.`
  into_english                        | `The Welsh has new wording, and is waiting for its English.`
  ready                               | `A translator has confirmed that both languages agree.`
  scheduled                           | `Both languages agree, and will go up by themselves unless the notice is changed first.`
  published                           | `Visitors see the latest wording.`
  ended                               | `It came down at its set time, and has left the board. An edit or a new topic brings it back.`
  archived                            | `This notice is off the board, and can't be edited.`
  stays_up                            | `Visitors still see the last published pair.`
  new_topic(public: Text, next: Text) | `Visitors see it under {public}. It will go under {next} with the next Publish.`
  only_topic                          | `Only the topic is changing for visitors.`
  taken_by(name: Text)                | `{name} has the job.`
}

Say is translated

pub view NoticeHeader(notice: Detail, children: view() = view() {}) {
  live language = title_language(notice)
  live title = notice.texts.wording(@language)?.title else ""

  <title>{@title}</title>
  <header>
    <hgroup>
      <h1 lang={@language.tag()}>{@title}</h1>
      <p class="facts">
        {names.topic(notice.published_topic else notice.details.topic)}
        if notice.published is none {
          <span class="badge">{say(:not_public)}</span>
        } else {
          <span class="badge success"><Icon name={icons.globe}/>{say(:public)}</span>
        }
        if notice.details.needed_by is some(day)
            and notice.stage is not :published | :ended | :archived {
          <NeededBy day={day}/>
        }
      </p>
    </hgroup>
    children()
  </header>
}

// The reader's own language, unless that hasn't been written yet.
fn title_language(notice: Detail) -> Language {
  own = if locale.language() == "cy" { Language.welsh } else { Language.english }
  if notice.texts.wording(own) is none { own.other() } else { own }
}

// `footer` has a line of its own, under the buttons in `children`.
pub view StageBanner(notice: Detail, footer: view() = view() {}, children: view() = view() {}) {
  <div class="banner {notice.stage.name}">
    <StageMark stage={notice.stage}/>
    <div role="status">
      <strong>{names.stage(notice.stage)}</strong>
      <p>{explanation(notice)}</p>
      <TopicChange notice={notice}/>
    </div>
    <SetTimes times={notice.times} is_cancelled={notice.is_cancelled}/>
    <div class="row">children()</div>
    footer()
  </div>
}

view TopicChange(notice: Detail) {
  if notice.published_topic is some(public) and public != notice.details.topic {
    <p class="topic-change">
      <span>{say(:new_topic(names.topic(public), names.topic(notice.details.topic)))}</span>

      // While a job is open, the wording that will go up isn't known yet.
      if notice.stage is :ready | :scheduled and notice.agreed == notice.published {
        " " <span>{say(:only_topic)}</span>
      }
    </p>
  }
}

fn explanation(notice: Detail) -> Text {
  var text = say(match notice.stage {
    :reconcile => :reconcile
    :into_welsh => :into_welsh
    :into_english => :into_english
    :ready => :ready
    :scheduled => :scheduled
    :published => :published
    :ended => :ended
    :archived => :archived
  })

  if notice.taken_by is some(taker) { text.add(" {say(:taken_by(taker.name))}") }
  if notice.published is not none and notice.stage is not :published {
    text.add(" {say(:stays_up)}")
  }

  text
}
