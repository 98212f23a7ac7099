// Where a translator brings one language into line with the other, or reconciles the two.
import drafts
import editing { Draft }
import icons { Icon }
import messages
import router
import widgets/dialog
import widgets/toasts
import ../../share/typed_text { Note }
import ../../share/wording { Job, Language, Pair, Texts, Versions, Wording }
import ../../src/account
import ../../src/detail { Detail }
import ../../src/notice { Confirmation }
import ../../src/translating
import ./figures { FigureCheck }
import ./glossary_screen { JobTerms }
import ./history_list { HistoryList }
import ./job_changes { ChangedSinceOpened }
import ./layout { StaffLayout }
import ./notice_fields { WordingFields }
import ./notice_header { NoticeHeader, StageBanner }
import ./translator_buttons { TakeJobButton }
import ./wording_views { Pane, WordingChanges }

table Say          | text: Literal? {
  back             | `Back to the notice`
  no_job           | `There's nothing to translate here now.`
  only_translators | `Only a translator can do that.`
  since_agreed     | `Changes since the last agreement`
  first_draft      | `Not agreed yet`
  your_translation | `Your translation`
  how              | `How did you reconcile them?`
  how_hint         | `Say which changes you kept. Both authors will see this in the history.`
  confirm          | `Confirm that both agree`
  reconcile        | `Reconcile and confirm`
  start_again      | `Start again`
  discard          | `Discard what you've typed for this job?`
  confirmed        | `Confirmed. An editor can now publish it.`
}

Say is translated

view JobScreen(id: Text) at "/board/{id}/job" in StaffLayout {
  live notice = await Server.detail.get(id)
  live me = await Server.account.me()
  live may_translate = @me.duties.has(:translate)
  live job = if @notice.stage is :archived { none } else { @notice.job }

  // The screen follows other people's edits, but these stay as they are until the translator says
  // that they've read them. They outlast the form, which others can end and bring back.
  var last_read = @notice.versions

  <NoticeHeader notice={@notice}>
    <a class="button ghost" href="/board/{id}"><Icon name={icons.arrow_left}/>{say(:back)}</a>
  </NoticeHeader>
  <StageBanner notice={@notice}>
    if @may_translate and @job is not none { <TakeJobButton notice={@notice} my_id={@me.id}/> }
  </StageBanner>
  if not @may_translate {
    <p class="empty">{say(:only_translators)}</p>
  } else if @job is some(job) {
    // Each agreement ends one job, and what was typed for it mustn't carry over to the next.
    <JobForm notice={@notice} job={job} last_read={edit @last_read} key={@notice.agreement_count}/>
  } else {
    <p class="empty">{say(:no_job)}</p>
  }
  <HistoryList id={id} newest={@notice.history}/>
}

// `opened` is set at the first keystroke. It's kept on the device along with the typing, so a
// translator who comes back tomorrow is still told of whatever changed overnight.
data Work { texts: Texts, reconciliation: Note? = none, opened: Versions? = none }

view JobForm(notice: Detail, job: Job, edit last_read: Versions) {
  // allow(unchecked-edit): the server checks `opened`, which is stricter than an Edit.
  var draft = Draft.of(Work { texts: notice.texts })

  // The server refuses a confirmation for any but the latest versions.
  live opened = @draft.opened.value() else @last_read

  fn mark_as_read() {
    @last_read = notice.versions
    if @draft.opened.is_on() { @draft.opened.set(notice.versions) }
  }

  fn send(work: Work) {
    (some(welsh), some(english)) =
      (work.texts.welsh, work.texts.english) else panic("both are required")
    confirmation = Confirmation {
      opened: @opened,
      pair: Pair { welsh, english },
      reconciliation: work.reconciliation,
    }

    await Server.translating.confirm(notice.id, confirmation)
  }

  <form
    edits={edit @draft}
    key={notice.id}
    on.input={if not @draft.opened.is_on() { @draft.opened.set(@last_read) }}
    on.submit={
      await send(form)
      form.reset()
      toasts.show(say(:confirmed), kind: :success)
      router.push("/board/{notice.id}")
    }
  >
    <div class="panes">
      <JobPane notice={notice} job={job} language={:welsh} wording={edit @draft.texts.welsh}/>
      <JobPane notice={notice} job={job} language={:english} wording={edit @draft.texts.english}/>
    </div>
    <JobTerms notice_id={notice.id}/>
    if @draft.texts.welsh.is_on() and @draft.texts.english.is_on() {
      <FigureCheck welsh={typed_in(@draft.texts.welsh)} english={typed_in(@draft.texts.english)}/>
    }
    if @opened != notice.versions {
      <ChangedSinceOpened notice={notice} opened={@opened} on.read={mark_as_read()}/>
    }
    if job is :reconcile {
      <div>
        <label>
          {say(:how)} <textarea value={edit @draft.reconciliation} rows="2" required></textarea>
        </label>
        <small>{say(:how_hint)}</small>
      </div>
    }
    <drafts.Autosave name="job {notice.agreement_count + 1}"/>
    <footer>
      <button
        type="button"
        class="ghost"
        on.click={
          if await dialog.confirm(say(:discard), accept: say(:start_again)) { form.reset() }
        }
      >
        {say(:start_again)}
      </button>
      <button class="primary">
        <Icon name={icons.check}/>
        {if job is :reconcile { say(:reconcile) } else { say(:confirm) }}
      </button>
    </footer>
  </form>
}

fn typed_in(wording: Draft<Wording?>) -> Text { "{wording.title.text()}\n{wording.body.text()}" }

view JobPane(notice: Detail, job: Job, language: Language, edit wording: Draft<Wording?>) {
  live agreed: Wording? = notice.agreed?.wording(language)
  live caption = if not job.is_edited(language) {
    say(:your_translation)
  } else if @agreed is none {
    say(:first_draft)
  } else {
    say(:since_agreed)
  }

  <Pane language={language} caption={@caption}>
    if job.is_edited(language) and notice.texts.wording(language) is some(edited) {
      <WordingChanges language={language} before={@agreed} after={edited}/>
    }
    if job.may_change(language) {
      <div class="stack fields"><WordingFields language={language} wording={edit @wording}/></div>
    }
  </Pane>
}
