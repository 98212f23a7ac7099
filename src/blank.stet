// Text that looks blank. The saved types can't rule it out, since an early release saved some,
// which has to open and be corrected.
import calls
import ../share/wording { Wording, looks_blank }

pub fn has_blank_part(wording: Wording) -> Bool {
  looks_blank(wording.title) or looks_blank(wording.body)
}

// These give the message that an empty one gets from its type, which a form shows at `field`.
pub fn check_wording(wording: Wording, field: Str) {
  refuse_if_blank(wording.title, "Enter a title of up to 150 characters.", "{field}.title")
  refuse_if_blank(wording.body, "Enter a text of up to 4,000 characters.", "{field}.body")
}

pub fn check_note(note: Str, field: Str) {
  refuse_if_blank(note, "Enter a note of up to 1,000 characters.", field)
}

pub fn check_term(term: Str, field: Str) {
  refuse_if_blank(term, "Enter a term of up to 80 characters.", field)
}

fn refuse_if_blank(text: Str, message: Str, field: Str) {
  if looks_blank(text) { fail calls.invalid(message, field: field) }
}
