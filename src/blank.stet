// Text that looks blank, and titles with a line break. The saved types can't rule those out, since
// earlier releases saved some, which have to open and be corrected.
import calls
import ../share/wording { Wording, is_one_line, looks_blank }

pub fn has_blank_part(wording: Wording) -> Bool {
  looks_blank(wording.title) or looks_blank(wording.body)
}

// These give the message that the type would, which a form shows at `field`.
pub fn check_wording(wording: Wording, field: Str) {
  if not is_one_line(wording.title) {
    fail calls.invalid("A title is one line. Take out the line break.", field: "{field}.title")
  }

  refuse_if_blank(wording.title, "Enter a title of up to 150 characters.", "{field}.title")
  refuse_if_blank(wording.body, "Enter a text of up to 4,000 characters.", "{field}.body")
}

pub fn check_note(note: Str, field: Str) {
  refuse_if_blank(note, "Enter a note of up to 1,000 characters.", field)
}

pub fn check_term(term: Str, field: Str) {
  refuse_if_blank(term, "Enter a term of up to 80 characters.", field)
}

fn refuse_if_blank(text: Str, message: Str, field: Str) {
  if looks_blank(text) { fail calls.invalid(message, field: field) }
}
