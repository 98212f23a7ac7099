// A notice in its two languages, and how it may change. Nothing here knows of the store or of
// roles.
import calls
import time
import ../share/topics { Topic }
import ../share/typed_text { Note }
import ../share/wording { Job, Language, Pair, Versions, Wording, job_for }
import ./times { Times }

// One language of a notice. Each change of wording adds one to `version`, even a change back, and
// it's 0 until that language has been written. `is_edited` is since the last agreement.
pub data Side { wording: Wording? = none, version: Int = 0, is_edited: Bool = false }

// A pair that a translator has confirmed. A notice's agreements are numbered from 1, and a copy's
// go on from its original's.
pub data Agreement {
  number: Int,
  pair: Pair,
  translator_id: Text,
  opened: Versions,
  reconciliation: Note?,
}

// What's the same in both languages, so changing it opens no job.
pub data Details { topic: Topic = :council, needed_by: time.Date? = none }

pub data Notice {
  author_id: Text,
  details: Details = Details {},
  welsh: Side = Side {},
  english: Side = Side {},
  agreement: Agreement? = none,
  taken_by: Text? = none,  // the translator who has said that they're doing its job
  is_archived: Bool = false,
  decision_count: Int = 0,  // so that a late Publish can't undo a newer Take down
  times: Times = Times {},
  is_cancelled: Bool = false,  // Its schedule was, by something other than an editor's decision.
  is_ended: Bool = false,      // It came down at its time, with no work in progress then or since.
  copied_from: Text? = none,   // the original's id
}

// All that an editor's decision depends on.
pub data Standing {
  versions: Versions,
  agreement_count: Int,
  details: Details,
  decision_count: Int,
  times: Times,
}

// A translator's word that `pair` agrees, having opened the job at the versions in `opened`.
pub data Confirmation { opened: Versions, pair: Pair, reconciliation: Note? = none }

pub fn Notice.drafted(author_id: Str, language: Language, wording: Wording) -> Notice {
  claim result.job() == some(:translate(language.other()))

  var notice = Notice { author_id }
  notice.revise(language, wording)
  notice
}

// Any job comes with the wording, or a copy would be a way to publish an edit unconfirmed.
pub fn Notice.copied(author_id: Str, original_id: Str, original: Notice) -> Notice {
  Notice {
    author_id,
    details: Details { topic: original.details.topic },
    welsh: original.welsh,
    english: original.english,
    agreement: original.agreement,
    copied_from: original_id,
  }
}

pub fn Notice.side(self, language: Language) -> read Side {
  match language {
    :welsh => @welsh
    :english => @english
  }
}

pub fn Notice.versions(self) -> Versions {
  claim result.welsh == @welsh.version and result.english == @english.version

  Versions { welsh: @welsh.version, english: @english.version }
}

pub fn Notice.job(self) -> Job? {
  claim (result is none) == not (@welsh.is_edited or @english.is_edited)
  claim (result == some(:reconcile)) == (@welsh.is_edited and @english.is_edited)
  claim if result is some(:translate(into)) { not @side(into).is_edited }

  job_for(@welsh.is_edited, @english.is_edited)
}

pub fn Notice.revise(edit self, language: Language, wording: Wording) {
  spec is_different = old @side(language).wording != some(wording)
  claim @side(language).wording == some(wording)
  claim @side(language.other()) == old @side(language.other())
  claim if is_different { @job() is some(job) and job.may_change(language.other()) }
  claim if is_different { @side(language).version > old @side(language).version }
  claim if not is_different { self == old self }

  edit side = if language is :welsh { @welsh } else { @english }
  if side.wording != some(wording) {
    side = Side { wording, version: side.version + 1, is_edited: true }
    @is_ended = false
  }
}

pub fn Notice.set_details(edit self, details: Details) {
  if details.topic != @details.topic { @is_ended = false }
  @details = details
}

// For when the notice is no longer as the editor who scheduled it read it.
pub fn Notice.lose_any_schedule(edit self, is_public: Bool) {
  if @times.up is none { return }
  @times = @times.unscheduled(is_public)
  @is_cancelled = true
  @is_ended = false
}

pub fn Notice.with_a_decision(self) -> Notice {
  Notice { ..self, decision_count: @decision_count + 1 }
}

pub spec fn Notice.accepts(self, confirmation: Confirmation) -> Bool {
  confirmation.opened == @versions() and match @job() {
    none => false
    some(:reconcile) => confirmation.reconciliation is not none
    some(:translate(:welsh)) => @english.wording == some(confirmation.pair.english)
    some(:translate(:english)) => @welsh.wording == some(confirmation.pair.welsh)
  }
}

pub fn Notice.confirm(edit self, translator_id: Str, confirmation: Confirmation) {
  // The rules would all hold if every confirmation were refused, so this says just when one is.
  claim succeeds == (old self).accepts(confirmation)
  claim if succeeds {
    @job() is none and @agreement?.pair == some(confirmation.pair)
  }

  claim if fails { self == old self }

  job = @job_to_confirm(confirmation)
  pair = confirmation.pair
  @welsh = @welsh.agreed_as(pair.welsh)
  @english = @english.agreed_as(pair.english)
  @taken_by = none
  @agreement = Agreement {
    number: @agreement_count() + 1,
    pair,
    translator_id,
    opened: confirmation.opened,
    reconciliation: if job is :reconcile { confirmation.reconciliation } else { none },
  }
}

pub fn Notice.agreement_count(self) -> Int { @agreement?.number else 0 }

pub fn Notice.standing(self) -> Standing {
  Standing {
    versions: @versions(),
    agreement_count: @agreement_count(),
    details: @details,
    decision_count: @decision_count,
    times: @times,
  }
}

// Returns the job that this confirmation would close, or fails with the reason that it can't.
fn Notice.job_to_confirm(self, confirmation: Confirmation) -> Job {
  job = @job() else fail calls.invalid("This pair has already been confirmed.")
  if confirmation.opened != @versions() {
    fail calls.invalid(
      "The wording has changed since you opened this job, so nothing was confirmed. Read the changes first."
    )
  }

  match job {
    :reconcile => if confirmation.reconciliation is none {
      fail calls.invalid("Both languages were edited. Say how you reconciled them.")
    }
    :translate(into) => if @side(into.other()).wording
        != some(confirmation.pair.wording(into.other())) {
      fail calls.invalid("A translation can't change the text that it's made from.")
    }
  }

  job
}

fn Side.agreed_as(self, wording: Wording) -> Side {
  version = if @wording == some(wording) { @version } else { @version + 1 }
  Side { wording, version, is_edited: false }
}

// ## What must never happen
// Nothing calls these. They're proved for every notice and every wording.

// An edit is never confirmed unread, even if a second edit puts the wording back.
pub fn no_edit_is_confirmed_unread(
  edit notice: Notice,
  language: Language,
  first: Wording,
  second: Wording,
  pair: Pair,
  reconciliation: Note?,
) -> Bool fails nothing {
  claim result

  if notice.side(language).wording == some(first) { return true }
  opened = notice.versions()
  notice.revise(language, first)
  notice.revise(language, second)
  notice.confirm("", Confirmation { opened, pair, reconciliation }) catch _ { return true }
  false
}

// Once both sides are edited, no further edit lets a plain translation overwrite either of them.
pub fn no_edit_avoids_reconciling(
  edit notice: Notice,
  language: Language,
  wording: Wording,
  pair: Pair,
) -> Bool fails nothing {
  claim result

  if not (notice.welsh.is_edited and notice.english.is_edited) { return true }
  notice.revise(language, wording)
  notice.confirm("", Confirmation { opened: notice.versions(), pair }) catch _ { return true }
  false
}
