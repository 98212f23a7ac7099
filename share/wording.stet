// What a notice says. Both the server and the page use these.
import ./typed_text { Body, Title }

// Welsh comes first wherever the two are shown together.
pub type Language = welsh | english

pub table Language.other(self) -> Language {
  :welsh   => :english
  :english => :welsh
}

// For an element's `lang`, which picks a screen reader's voice and the spelling checker.
pub table Language.tag(self) -> Literal {
  :welsh   => "cy"
  :english => "en"
}

// A notice's words in one language.
pub data Wording { title: Title, body: Body }

pub fn Wording.text(self) -> Text { "{@title}\n{@body}" }

pub data Pair { welsh: Wording, english: Wording }

pub fn Pair.wording(self, language: Language) -> read Wording {
  match language {
    :welsh => @welsh
    :english => @english
  }
}

// What a notice says so far. A language is none until it has been written.
pub data Texts { welsh: Wording?, english: Wording? }

pub fn Texts.wording(self, language: Language) -> Wording? {
  match language {
    :welsh => @welsh
    :english => @english
  }
}

// What a translator has to do before the two languages agree again.
pub type Job = translate(into: Language) | reconcile

pub table job_for(is_welsh_edited: Bool, is_english_edited: Bool) -> Job? {
  true  | true  => :reconcile
  true  | false => :translate(:english)
  false | true  => :translate(:welsh)
  false | false => none
}

// A job may only change the language that it runs into. Reconciling may change both.
pub fn Job.may_change(self, language: Language) -> Bool {
  self == :reconcile or self == :translate(language)
}

// Whether it's an edit of this language that opened the job.
pub fn Job.is_edited(self, language: Language) -> Bool { @may_change(language.other()) }

// Which wording of each language someone has in front of them.
pub data Versions { welsh: Int, english: Int }

pub fn Versions.of(self, language: Language) -> Int {
  match language {
    :welsh => @welsh
    :english => @english
  }
}
