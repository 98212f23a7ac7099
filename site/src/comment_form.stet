// The box for commenting on a notice, which is on its screen and its job's.
import drafts
import editing { Draft }
import messages
import ../../share/typed_text { Note, looks_blank, note_refusal }
import ../../src/drafting

table Say      | text: Literal? {
  your_comment | `Your comment`
  prompt       | `Ask a question, or explain a change`
  send         | `Add comment`
}

Say is translated

pub view CommentForm(id: Str, on.added) {
  var draft = Draft<Note>.blank()

  <form
    edits={edit @draft}
    key={id}
    on.submit={
      await Server.drafting.comment(id, form)
      form.reset()
      await on.added()
    }
  >
    <div>
      <textarea
        value={edit @draft}
        form-problem={problem_with(@draft.text())}
        aria-label={say(:your_comment)}
        placeholder={say(:prompt)}
        rows="1"
        required
      ></textarea>
    </div>
    <button>{say(:send)}</button>

    // The slash makes it one draft for the notice's screen and its job's.
    <drafts.Autosave name="/comment {id}"/>
  </form>
}

// The server refuses this too, but its message wouldn't be put beside a draft of just one field.
fn problem_with(comment: Str) -> Text? {
  if comment.is_empty() or not looks_blank(comment) { return none }
  messages.translate(note_refusal)
}
