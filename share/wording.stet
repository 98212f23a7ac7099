// What a notice says. Both the server and the page use these.
import unicode

// Welsh comes first wherever the two are shown together.
pub type Language = welsh | english

pub table Language.other(self) -> Language {
  :welsh   => :english
  :english => :welsh
}

// For an element's `lang`, which picks a screen reader's voice and the spelling checker.
pub table Language.tag(self) -> Literal {
  :welsh   => "cy"
  :english => "en"
}

pub fn has_words(text: Str, most: Int) -> Bool {
  not unicode.trim(text).is_empty() and text.char_count() <= most
}

// A form shows the message that follows each `where`.
pub type Title = Text
  where has_words(it, 150) and not it.has('\n'), "Enter a title of up to 150 characters."

pub type Body = Text where has_words(it, 4_000), "Enter a text of up to 4,000 characters."

// A notice's words in one language.
pub data Wording { title: Title, body: Body }
