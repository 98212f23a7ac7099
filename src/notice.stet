// A notice in its two languages, and how it may change. Nothing here knows of the store or of
// roles.
import ../share/wording { Language, Wording }

// One language of a notice. Each change of wording adds one to its version, which is 0 until it has
// been written.
pub data Side { wording: Wording? = none, version: Int = 0 }

pub data Notice { author_id: Text, welsh: Side = Side {}, english: Side = Side {} }

pub fn Notice.drafted(author_id: Str, language: Language, wording: Wording) -> Notice {
  first = Side { wording, version: 1 }
  match language {
    :welsh => Notice { author_id, welsh: first }
    :english => Notice { author_id, english: first }
  }
}
