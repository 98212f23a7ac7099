// Starting a notice, in whichever language its author prefers.
import drafts
import editing { Draft }
import messages
import router
import ../../share/wording { Language, Wording }
import ../../src/drafting { NewNotice }
import ./layout { StaffLayout }
import ./marks { LanguageMark }
import ./names
import ./notice_fields { DetailsFields, WordingFields }

table Say        | text: Literal? {
  title          | `Draft a notice`
  intro          | `Write in one language, and a translator will be asked for the other.`
  which_language | `Which language are you writing in?`
  send           | `Send for translation`
  cancel         | `Cancel`
}

Say is translated

view DraftScreen() at "/draft" in StaffLayout {
  var draft = Draft<NewNotice>.blank()

  <title>{say(:title)}</title>
  <form
    edits={edit @draft}
    key={1}
    on.submit={
      id = await Server.drafting.draft(form)
      form.reset()
      router.push("/board/{id}")
    }
  >
    <hgroup><h1>{say(:title)}</h1><p>{say(:intro)}</p></hgroup>

    // Neither is chosen at first, since a default would file some notices under the wrong language.
    <fieldset>
      <legend>{say(:which_language)}</legend>
      <div class="choices">
        for language in Language.all key language {
          <label>
            <input type="radio" value={language.name} checked={edit @draft.language}/>
            <LanguageMark language={language}/>
            {names.language(language)}
          </label>
        }
      </div>
    </fieldset>
    if @draft.language.value() is some(language) {
      <WordingFields language={language} wording={edit @draft.wording}/>
      <div class="choices"><DetailsFields details={edit @draft.details}/></div>
    }
    <drafts.Autosave name="new notice"/>
    <footer>
      <button class="primary">{say(:send)}</button>
      <button
        type="button"
        on.click={
          form.reset()
          router.push("/board")
        }
      >
        {say(:cancel)}
      </button>
    </footer>
  </form>
}
