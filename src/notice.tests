fn words(text: Str) -> Wording { Wording { title: "Notice", body: "{text}" } }

fn agreed() -> Notice {
  var notice = Notice.drafted("owen", :english, words("Monday"))
  pair = Pair { welsh: words("Llun"), english: words("Monday") }
  notice.confirm("tes", Confirmation { opened: notice.versions(), pair })
  notice
}

test "a job runs away from whichever language was edited" {
  var notice = agreed()
  expect notice.job() is none
  (edited, into) = each((Language.welsh, Language.english), (Language.english, Language.welsh))
  notice.revise(edited, words("new"))
  expect notice.job() == some(:translate(into))
  notice.revise(edited, words("newer"))
  expect notice.job() == some(:translate(into))
  notice.revise(into, words("other"))
  expect notice.job() == some(:reconcile)
}

test "saving the same words isn't an edit, but undoing an edit is" {
  var notice = agreed()
  notice.revise(:english, words("Monday"))
  expect notice == agreed()
  notice.revise(:english, words("Tuesday"))
  notice.revise(:english, words("Monday"))
  expect notice.job() == some(:translate(:welsh))
}

// Few wordings, so that edits often repeat and undo each other.
type Choice = Int where 0 <= it <= 2

type Step =
  | revise(Language, Choice)
  | open
  | confirm(welsh: Choice, english: Choice, has_note: Bool)

// The model has no versions or flags. It keeps a list of the edits, and who has seen how much of
// it.
test "any run of edits and confirmations matches a plain model" (steps: List<Step>) {
  var notice = Notice.drafted("owen", :welsh, words("0")), opened = notice.versions()
  var texts: Map<Language, Int> = Map(), edits: List<Language> = [:welsh], is_stale = false
  texts[:welsh] = 0
  for step in steps {
    match step {
      :revise(language, choice) => {
        notice.revise(language, words("{choice}"))
        if texts.get(language) != some(choice) {
          texts[language] = choice
          edits.push(language)
          is_stale = true
        }
      }
      :open => (opened, is_stale) = (notice.versions(), false)
      :confirm(welsh, english, has_note) => {
        keeps_welsh = texts.get(:welsh) == some(welsh)
        keeps_english = texts.get(:english) == some(english)
        is_fit = match (edits.has(:welsh), edits.has(:english)) {
          (true, true) => has_note
          (true, false) => keeps_welsh
          (false, true) => keeps_english
          (false, false) => false
        }

        pair = Pair { welsh: words("{welsh}"), english: words("{english}") }
        reconciliation: Note? = if has_note { "Kept both." } else { none }
        is_refused = notice.confirm("tes", Confirmation { opened, pair, reconciliation }) fails _
        expect is_refused == (is_stale or not is_fit)
        if not is_refused {
          texts[:welsh] = welsh
          texts[:english] = english
          edits.clear()
          is_stale = not (keeps_welsh and keeps_english)
        }
      }
    }

    for language in Language.all {
      expect notice.side(language).wording == texts.get(language).map(it => words("{it}"))
      expect (notice.job()?.may_change(language.other()) else false) == edits.has(language)
    }
  }
}
