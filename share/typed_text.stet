// The text that people type: its limits, and what they're told when it's refused. A form shows the
// message that follows each `where`, and site/catalogs/cy.json has its Welsh.
//
// These types are saved, so they have to let through whatever an earlier release did. That includes
// text that looks blank, and most line breaks in a title. src/text_checks.stet refuses those.
import json { Json }
import unicode

pub type Title = Text
  where not is_refused_for_a_line_break(it), "A title is one line. Take out the line break.",
    has_words(it, 150), "Enter a title of up to 150 characters."

pub type Body = Text where has_words(it, 4_000), "Enter a text of up to 4,000 characters."

// A comment, or a translator's account of how they reconciled two edits.
pub type Note = Text where has_words(it, 1_000), "Enter a note of up to 1,000 characters."

pub type TermText = Text where has_words(it, 80), "Enter a term of up to 80 characters."

pub type UserName = Text
  where not it.is_blank() and it.char_count() <= 100, "Enter a name of up to 100 characters."

fn has_words(text: Str, most: Int) -> Bool {
  not unicode.trim(text).is_empty() and text.char_count() <= most
}

fn is_refused_for_a_line_break(title: Str) -> Bool {
  if title.has('\n') { return true }  // No release has saved that one.
  if is_one_line(title) { return false }

  // An earlier release saved the other line breaks, but only in a title that was otherwise fit.
  may_have_been_saved = has_words(title, 150)
  not may_have_been_saved
}

// The ranges are the control characters. `unicode.category` would add 7 KB to the page.
pub fn looks_blank(text: Str) -> Bool {
  text.chars.all(
    char => char.is_space()
      or char is '\u{0}'..='\u{1f}' | '\u{7f}'..='\u{9f}'
      or unicode.is_default_ignorable(char)
  )
}

pub fn is_one_line(text: Str) -> Bool {
  text.chars.all(char => char is not '\u{a}'..='\u{d}' | '\u{85}' | '\u{2028}' | '\u{2029}')
}

// ## The types' messages, for refusing what they let through
// A `where` can't name a constant as its message, so the build asks each type for its own.

pub const line_break_refusal = message_for<Title>("\n")
pub const title_refusal = message_for<Title>("")
pub const body_refusal = message_for<Body>("")
pub const note_refusal = message_for<Note>("")
pub const term_refusal = message_for<TermText>("")

fn message_for<T: Json + Owned>(unfit: Str) -> Text {
  _ = json.decode<T>(json.encode(unfit)) catch e { return "{e.reason}" }
  panic("the type takes that text")
}
