// Finding typed words in a notice, in either language.
import text_search
import ../share/wording { Wording }

// Accents are ignored, so "dwr" finds "dŵr". A phone's curly apostrophe matches a straight one.
fn folded(text: Str) -> Text { text_search.fold(text).replace("’", "'") }

// Each word costs a pass over every notice, so only the first few count.
pub fn words_of(search: Str) -> List<Text> {
  var words = folded(search.first_bytes(200)).words().list().map(word => Text(word))
  words.truncate(10)
  words
}

pub fn has_all(words: [Text], welsh: Wording?, english: Wording?) -> Bool {
  if words.is_empty() { return true }
  text = folded("{welsh?.text() else ""}\n{english?.text() else ""}")
  words.all(word => text.contains(word))
}

test "every word has to be in one language or the other" {
  welsh = Wording { title: "Dŵr", body: "Mae'r bibell wedi torri." }
  english = Wording { title: "Water", body: "The pipe has burst." }
  expect has_all(words_of(each("", " DWR ", "mae’r", "burst dwr")), welsh, english)
  expect not has_all(words_of("water gas"), welsh, english)
  expect not has_all(words_of("water"), welsh, none)
}
