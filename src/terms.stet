// The council's agreed terms, and finding them in a notice.
import text_search
import ../share/typed_text { TermText }
import ../share/wording { Language }

pub data Term { welsh: TermText, english: TermText }

// Returns a text's words in lower case and without accents, with a space on each side of each.
pub fn spaced_words(text: Str) -> Text {
  var spaced = " "
  for char in text_search.fold(text).chars {
    if char is 'a'..='z' | '0'..='9' {
      spaced.push_char(char)
    } else if not spaced.ends_with(" ") {
      spaced.push(' ')
    }
  }

  if not spaced.ends_with(" ") { spaced.push(' ') }
  spaced
}

// `words` is from `spaced_words`. An English term is also found with an s on its end.
pub fn Term.is_in(self, language: Language, words: Str) -> Bool {
  match language {
    :welsh => mutations(spaced_words(@welsh).trim()).any(form => words.contains(" {form} "))
    :english => {
      term = spaced_words(@english)
      words.contains(term) or words.contains(" {term.trim()}s ")
    }
  }
}

// A Welsh word's first sound changes with the word before it, so "cyngor" may be written "gyngor",
// "nghyngor" or "chyngor". The first row that fits is used, since "ch" and "th" are letters of
// their own.
const first_letters: List<(Text, List<Text>)> = [
  ("ch", []), ("dd", []), ("ph", []), ("th", []),
  ("ll", ["l"]), ("rh", ["r"]),
  ("p", ["b", "mh", "ph"]), ("t", ["d", "nh", "th"]), ("c", ["g", "ngh", "ch"]),
  ("b", ["f", "m"]), ("d", ["dd", "n"]), ("g", ["", "ng"]), ("m", ["f"]),
]

fn mutations(term: Str) -> List<Text> {
  var forms: List<Text> = [term]
  if term.bytes.first() is some('a' | 'e' | 'i' | 'o' | 'u' | 'w' | 'y') { forms.push("h{term}") }
  for (letter, changes) in first_letters {
    rest = term.strip_prefix(letter) else continue
    for change in changes { forms.push("{change}{rest}") }
    break
  }

  forms
}

test "a term is found as whole words, and in Welsh however it's mutated" {
  council = Term { welsh: "Cyngor Sir", english: "county council" }
  welsh =
    each("y Cyngor Sir.", "i'r cyngor\nsir", "gan Gyngor Sir", "yng Nghyngor Sir", "a Chyngor Sir")
  expect council.is_in(:welsh, spaced_words(welsh))
  expect council.is_in(:english, spaced_words(each("the County Council's", "County councils")))
  expect not council.is_in(:english, spaced_words("a county councillor"))
  expect not council.is_in(:welsh, spaced_words("county council, Cyngor Siroedd"))
}

expect mutations("gwyriad") == ["gwyriad", "wyriad", "ngwyriad"]
expect mutations("llyfrgell") == ["llyfrgell", "lyfrgell"]
expect mutations("ysgol") == ["ysgol", "hysgol"]
expect mutations("chwarae") == ["chwarae"]
