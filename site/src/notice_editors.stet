// The forms that change a notice. If someone else saves first, Stet shows their change and asks
// what to keep.
import drafts
import editing { Draft }
import messages
import widgets/dialog
import ../../share/wording { Language }
import ../../src/detail { Detail }
import ../../src/drafting
import ./dates
import ./notice_fields { DetailsFields, WordingFields }

table Say                       | text: Literal? {
  opens_job(language: Language) | `{language, select, welsh {Saving asks a translator to bring the English into line.} other {Saving asks a translator to bring the Welsh into line.}}`
  needs_reconciling             | `The other language has new wording too. If you save this, a translator will have to reconcile the two.`
  cancels_schedule(time: Text)  | `This notice is set to go up at {time}. Saving a change cancels that, and an editor will have to schedule it again.`
  details                       | `Topic and date`
  save                          | `Save`
  cancel                        | `Cancel`
}

Say is translated

pub fn draft_name(language: Language) -> Text { "{language.name} wording" }

pub view WordingEditor(notice: Detail, language: Language, on.close) {
  var draft = Draft.of(notice.texts.wording(language))

  <form
    edits={edit @draft}
    key={notice.id}
    on.submit={
      await Server.drafting.revise(notice.id, language, form)
      on.close()
    }
  >
    <WordingFields language={language} wording={edit @draft}/>
    if notice.job is some(job) and job.is_edited(language.other()) {
      <p class="alert warning">{say(:needs_reconciling)}</p>
    } else {
      <p class="aside">{say(:opens_job(language))}</p>
    }
    <ScheduleWarning notice={notice}/>
    <drafts.Autosave name={draft_name(language)}/>
    <footer>
      <button class="primary">{say(:save)}</button>
      <button
        type="button"
        on.click={
          form.reset()
          on.close()
        }
      >
        {say(:cancel)}
      </button>
    </footer>
  </form>
}

pub view DetailsEditor(notice: Detail, on.close) {
  var draft = Draft.of(notice.details)

  <dialog.Dialog aria-label={say(:details)} on.close={on.close()}>
    <form
      edits={edit @draft}
      key={notice.id}
      on.submit={
        await Server.drafting.set_details(notice.id, form)
        on.close()
      }
    >
      <h2>{say(:details)}</h2>
      <DetailsFields details={edit @draft}/>
      <ScheduleWarning notice={notice}/>
      <footer>
        <button class="primary">{say(:save)}</button>
        <button type="button" on.click={on.close()}>{say(:cancel)}</button>
      </footer>
    </form>
  </dialog.Dialog>
}

// It's an alert, since the notice may be scheduled while they're typing.
view ScheduleWarning(notice: Detail) {
  if notice.times.up is some(up) {
    <p class="alert warning" role="alert">{say(:cancels_schedule(dates.minute_in_short(up.at)))}</p>
  }
}
