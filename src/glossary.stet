// The glossary, which translators keep so that the council always uses the same words for a thing.
import calls
import fields
import server/backend { Tx, User }
import ../share/typed_text { TermText }
import ../share/wording { Language }
import ./access
import ./state { State }
import ./terms { Term, spaced_words }
import ./text_checks

pub data ListedTerm { key id: Text, welsh: TermText, english: TermText }

pub ListedTerm is fields.Fields

fn listed(id: Str, term: Term) -> ListedTerm {
  ListedTerm { id, welsh: term.welsh, english: term.english }
}

export query list(_user: User, db: State) -> List<ListedTerm> {
  db.terms.all().map(row => listed(row.key(), row.value()))
}

// The terms that are in whichever languages the notice's job comes from.
export query for_job(user: User, db: State, id: Text) -> List<ListedTerm> {
  saved = access.notice(db, user, id)
  sources = Language.all
    .filter(language => saved.side(language).is_edited)
    .map(language => (language, spaced_words(saved.side(language).wording?.text() else "")))
  db.terms.all()
    .to_list()
    .filter(((_, term)) => sources.any(((language, words)) => term.is_in(language, words)))
    .map(((term_id, term)) => listed(term_id, term))
}

export mutation add(edit db: State, edit tx: Tx, welsh: TermText, english: TermText) {
  access.permit(tx, :translate)
  text_checks.check_term(welsh, "welsh")
  text_checks.check_term(english, "english")
  term = Term { welsh, english }
  words = words_of(term)
  if words.0.is_blank() or words.1.is_blank() {
    fail calls.invalid("A term needs a word in each language.")
  }

  // One word may have several translations, so only the same two together are a repeat.
  if db.terms.all().values().any(other => words_of(other) == words) {
    fail calls.invalid("That's already in the glossary.")
  }

  db.terms.insert(tx.new_id(), term)
}

fn words_of(term: Term) -> (Text, Text) { (spaced_words(term.welsh), spaced_words(term.english)) }

// A term is never edited, so its id is enough to say which was meant.
export mutation remove(edit db: State, edit tx: Tx, id: Text) {
  access.permit(tx, :translate)
  db.terms.remove(id)
}
