// The groups of fields that the forms for a notice share.
import editing { Draft }
import messages
import ../../share/topics { Topic }
import ../../share/wording { Language, Wording }
import ../../src/notice { Details }
import ./names

table Say                   | text: Literal? {
  title(language: Language) | `{language, select, welsh {Welsh title} other {English title}}`
  body(language: Language)  | `{language, select, welsh {Welsh text} other {English text}}`
  topic                     | `Topic`
  needed_by                 | `Needed by (optional)`
}

Say is translated

// Enter in the title doesn't send the form, or a translator could confirm a half-done job by it.
pub view WordingFields(language: Language, edit wording: Draft<Wording?>) {
  <div>
    <label>
      {say(:title(language))} <input
        class="title"
        lang={language.tag()}
        value={edit @wording.title}
        autocomplete="off"
        on.keydown.enter={event.prevent_default()}
        required
      />
    </label>
  </div>
  <div>
    <label>
      {say(:body(language))} <textarea
        class="body"
        lang={language.tag()}
        value={edit @wording.body}
        required
      ></textarea>
    </label>
  </div>
}

pub view DetailsFields(edit details: Draft<Details>) {
  <div>
    <label>
      {say(:topic)}
      <select value={edit @details.topic}>
        for topic in Topic.all key topic {
          <option value={topic.name}>{names.topic(topic)}</option>
        }
      </select>
    </label>
  </div>
  <div><label>{say(:needed_by)} <input type="date" value={edit @details.needed_by}/></label></div>
}
