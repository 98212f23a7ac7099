// What has happened to a notice, newest first, under a form for commenting on it.
import avatar { Avatar }
import messages
import ../../share/wording { Language }
import ../../src/detail { HistoryItem }
import ../../src/drafting
import ./dates { When }
import ./names
import ./wording_views { WordingChanges }

table Say                     | text: Literal? {
  heading                     | `History and comments`
  your_comment                | `Your comment`
  prompt                      | `Ask a question, or explain a change`
  send                        | `Add comment`
  wording(language: Language) | `{language, select, welsh {Welsh wording} other {English wording}}`
}

Say is translated

pub view HistoryList(id: Str, items: [HistoryItem]) {
  <section class="history">
    <h2>{say(:heading)}</h2>
    <form
      key={id}
      on.submit={
        await Server.drafting.comment(id, form)
        form.reset()
      }
    >
      <div>
        <textarea
          name="note"
          aria-label={say(:your_comment)}
          placeholder={say(:prompt)}
          rows="1"
          required
        ></textarea>
      </div>
      <button>{say(:send)}</button>
    </form>
    <ol>
      for item in items { <HistoryRow item={item}/> }
    </ol>
  </section>
}

view HistoryRow(item: HistoryItem) {
  <li>
    <Avatar name={item.name}/>
    <div>
      <p>
        <span class="event">{names.activity(item.event, item.name)}</span>
        <When at={item.at}/>
      </p>
      if item.note is some(note) { <blockquote>{note}</blockquote> }
      for change in item.changes {
        <details>
          <summary>{say(:wording(change.language))}</summary>
          <WordingChanges language={change.language} before={change.before} after={change.after}/>
        </details>
      }
    </div>
  </li>
}
