// What a notice says. Both the server and the page use these.
import unicode

// Welsh comes first wherever the two are shown together.
pub type Language = welsh | english

pub table Language.other(self) -> Language {
  :welsh   => :english
  :english => :welsh
}

// For an element's `lang`, which picks a screen reader's voice and the spelling checker.
pub table Language.tag(self) -> Literal {
  :welsh   => "cy"
  :english => "en"
}

pub fn has_words(text: Str, most: Int) -> Bool {
  not unicode.trim(text).is_empty() and text.char_count() <= most
}

// The ranges are the control characters. `unicode.category` would add 7 KB to the page.
pub fn looks_blank(text: Str) -> Bool {
  text.chars.all(
    char => char.is_space()
      or char is '\u{0}'..='\u{1f}' | '\u{7f}'..='\u{9f}'
      or unicode.is_default_ignorable(char)
  )
}

pub fn is_one_line(text: Str) -> Bool {
  text.chars.all(char => char is not '\u{a}'..='\u{d}' | '\u{85}' | '\u{2028}' | '\u{2029}')
}

// A form shows the message that follows each `where`. An earlier release saved titles with the
// other line breaks, so the server refuses those, unless the title is being refused here anyway.
pub type Title = Text
  where not it.has('\n') and (is_one_line(it) or has_words(it, 150)),
    "A title is one line. Take out the line break.",
    has_words(it, 150), "Enter a title of up to 150 characters."

pub type Body = Text where has_words(it, 4_000), "Enter a text of up to 4,000 characters."

// A notice's words in one language.
pub data Wording { title: Title, body: Body }

pub fn Wording.text(self) -> Text { "{@title}\n{@body}" }

pub data Pair { welsh: Wording, english: Wording }

pub fn Pair.wording(self, language: Language) -> read Wording {
  match language {
    :welsh => @welsh
    :english => @english
  }
}

// What a notice says so far. A language is none until it has been written.
pub data Texts { welsh: Wording?, english: Wording? }

pub fn Texts.wording(self, language: Language) -> Wording? {
  match language {
    :welsh => @welsh
    :english => @english
  }
}

// A comment, or a translator's account of how they reconciled two edits.
pub type Note = Text where has_words(it, 1_000), "Enter a note of up to 1,000 characters."

// What a translator has to do before the two languages agree again.
pub type Job = translate(into: Language) | reconcile

pub table job_for(is_welsh_edited: Bool, is_english_edited: Bool) -> Job? {
  true  | true  => :reconcile
  true  | false => :translate(:english)
  false | true  => :translate(:welsh)
  false | false => none
}

// A job may only change the language that it runs into. Reconciling may change both.
pub fn Job.may_change(self, language: Language) -> Bool {
  self == :reconcile or self == :translate(language)
}

// Whether it's an edit of this language that opened the job.
pub fn Job.is_edited(self, language: Language) -> Bool { @may_change(language.other()) }

// Which wording of each language someone has in front of them.
pub data Versions { welsh: Int, english: Int }

pub fn Versions.of(self, language: Language) -> Int {
  match language {
    :welsh => @welsh
    :english => @english
  }
}
