// Refuses text that looks blank, and titles with a line break. The types in share/typed_text.stet
// can't, since earlier releases saved some, which have to open and be corrected.
import calls
import ../share/typed_text { is_one_line, looks_blank }
import ../share/wording { Wording }

// These give the message that the type would, which a form shows at `field`.
pub fn check_wording(wording: Wording, field: Str) {
  if not is_one_line(wording.title) {
    fail calls.invalid(typed_text.line_break_refusal, field: "{field}.title")
  }

  refuse_if_blank(wording.title, typed_text.title_refusal, "{field}.title")
  refuse_if_blank(wording.body, typed_text.body_refusal, "{field}.body")
}

pub fn check_note(note: Str, field: Str) { refuse_if_blank(note, typed_text.note_refusal, field) }
pub fn check_term(term: Str, field: Str) { refuse_if_blank(term, typed_text.term_refusal, field) }

fn refuse_if_blank(text: Str, message: Str, field: Str) {
  if looks_blank(text) { fail calls.invalid(message, field: field) }
}

// A copy's wording is new, so it can't have what only an earlier release would have saved.
pub fn check_fit_to_copy(welsh: Wording?, english: Wording?) {
  if has_blank_part(welsh) or has_blank_part(english) {
    fail calls.invalid("This notice has a blank title or text. Correct that before you copy it.")
  }

  if not (is_one_line(welsh?.title else "") and is_one_line(english?.title else "")) {
    fail calls.invalid(
      "A title is one line, and this notice's isn't. Correct that before you copy it."
    )
  }
}

fn has_blank_part(written: Wording?) -> Bool {
  written is some(wording) and (looks_blank(wording.title) or looks_blank(wording.body))
}
