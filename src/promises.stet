// What each request does, which `State.rules` can't see. Nothing calls these functions. Each sends
// a request to the real mutation, and is proved to return true for any request and any saved rows.
//
// They aren't claims on the mutations, since the rules' proofs would then know only those claims.
import calls { Edit, Seen }
import zone { LocalTime }
import server/backend { Now, Staff, Tx, User }
import ../share/typed_text { Note, is_one_line, looks_blank }
import ../share/wording { Language, Texts, Wording }
import ./detail
import ./drafting { NewNotice, Original }
import ./notice { Confirmation, Details, Notice }
import ./noticeboard
import ./people
import ./publishing { Decision }
import ./roles { Role }
import ./rules
import ./stage
import ./state { State }
import ./timers
import ./times { Times }
import ./translating

// ## Wording

spec fn texts(db: State, id: Str) -> Texts {
  Texts { welsh: db.stored(id)?.welsh.wording, english: db.stored(id)?.english.wording }
}

spec fn may_be_saved(wording: Wording) -> Bool {
  not looks_blank(wording.title) and not looks_blank(wording.body) and is_one_line(wording.title)
}

// ## Screens that are out of date

// `State.rules` holds each change to this, and so by the lemma below it holds over any number.
spec fn may_become(was: Notice, now: Notice) -> Bool {
  rules.versions_count_changes(was, now) and rules.counts_go_up(was, now)
}

pub proof fn holds_over_many_changes(first: Notice, second: Notice, third: Notice) {
  claim may_become(first, first)
  claim if may_become(first, second) and may_become(second, third) { may_become(first, third) }
}

spec fn is_later(db: State, earlier: State, id: Str) -> Bool {
  earlier.stored(id) is some(was) and db.stored(id) is some(now) and may_become(was, now)
}

// ## All work on a notice

// Each request that changes a notice that's already there, and its timer. List any new one here.
pub type Work =
  | revise(Language, Edit<Wording?>)
  | set_details(Edit<Details>)
  | comment(Note)
  | confirm(Confirmation)
  | take_job(Text?)
  | give_back
  | publish(LocalTime?)
  | take_down
  | schedule(up: LocalTime, down: LocalTime?)
  | cancel_schedule
  | set_down_time(LocalTime?)
  | archive
  | restore
  | timer

fn Work.carry_out(self, user: User, edit db: State, edit tx: Tx, seen: Seen<Decision>) {
  id = seen.value.id
  match self {
    :revise(language, change) => _ = drafting.revise(user, edit db, edit tx, id, language, change)
    :set_details(change) => _ = drafting.set_details(user, edit db, edit tx, id, change)
    :comment(note) => drafting.comment(user, edit db, edit tx, id, note)
    :confirm(sent) => translating.confirm(user, edit db, edit tx, id, sent)
    :take_job(taker) => translating.take_job(user, edit db, edit tx, id, taker)
    :give_back => translating.give_back(user, edit db, edit tx, id)
    :publish(down) => publishing.publish(user, edit db, edit tx, seen, down: down)
    :take_down => publishing.take_down(user, edit db, edit tx, seen)
    :schedule(up, down) => publishing.schedule(user, edit db, edit tx, seen, up, down)
    :cancel_schedule => publishing.cancel_schedule(user, edit db, edit tx, seen)
    :set_down_time(down) => publishing.set_down_time(user, edit db, edit tx, seen, down)
    :archive => publishing.archive(user, edit db, edit tx, seen)
    :restore => publishing.restore(user, edit db, edit tx, seen)
    :timer => timers.carry_out(edit db, edit tx, id)
  }
}

// Whether every other notice is as it was, along with its history and what visitors see of it.
spec fn changes_only(db: State, before: State, id: Str) -> Bool {
  db.notices.differs_only_at(before.notices, id)
    and db.published.differs_only_at(before.published, id)
    and every key: (Text, Text) {
      key.0 == id or identical(db.history.row(key), before.history.row(key))
    }
}

// So the promises below speak only of the notice that's worked on. It also means that neither a
// copy nor its original is changed by work on the other.
pub fn work_on_one_notice_changes_no_other(
  user: User,
  edit db: State,
  edit tx: Tx,
  seen: Seen<Decision>,
  work: Work,
) -> ProofOnly<Bool> fails nothing {
  claim result

  spec before = db
  work.carry_out(user, edit db, edit tx, seen) catch _ { return proof_only(true) }
  proof_only(changes_only(db, before, seen.value.id))
}

// ## Officers
// An Edit's stand-in is what the page sent: the value as the person saw it, and what they made of
// it.

// A draft isn't `Work`, since it has no id beforehand, so this says that it changes no other
// notice.
pub fn a_draft_is_new_and_has_a_job(
  user: User,
  edit db: State,
  edit tx: Tx,
  sent: NewNotice,
) -> ProofOnly<Bool> fails nothing {
  claim result

  spec before = db
  id = drafting.draft(user, edit db, edit tx, sent) catch _ { return proof_only(true) }
  proof_only(
    before.stored(id) is none
      and db.notices.differs_only_at(before.notices, id)
      and db.stored(id) is some(now)
      and now.side(sent.language).wording == sent.wording
      and now.details == sent.details
      and now.job() == some(:translate(sent.language.other()))
  )
}

// So nobody's edit is overwritten by someone who hadn't seen it.
pub fn an_edit_is_accepted_just_when_it_began_from_the_saved_words(
  user: User,
  edit db: State,
  edit tx: Tx,
  id: Text,
  language: Language,
  sent: Edit<Wording?>,
) -> ProofOnly<Bool> fails nothing {
  claim result

  spec is_fit = db.stored(id) is some(was)
    and not was.is_archived
    and sent.stand_in().was == was.side(language).wording
    and sent.stand_in().now is some(typed)
    and may_be_saved(typed)

  _ = drafting.revise(user, edit db, edit tx, id, language, sent) catch _ {
    return proof_only(not is_fit)
  }

  proof_only(is_fit)
}

pub fn an_edit_saves_what_was_typed_and_no_other_text(
  user: User,
  edit db: State,
  edit tx: Tx,
  id: Text,
  language: Language,
  sent: Edit<Wording?>,
) -> ProofOnly<Bool> fails nothing {
  claim result

  spec before = db
  _ = drafting.revise(user, edit db, edit tx, id, language, sent) catch _ {
    return proof_only(true)
  }

  proof_only(
    before.stored(id) is some(was)
      and db.stored(id) is some(now)
      and now.side(language).wording == sent.stand_in().now
      and now.side(language.other()) == was.side(language.other())
      and now.details == was.details
  )
}

pub fn no_topic_or_date_is_overwritten_unseen(
  user: User,
  edit db: State,
  edit tx: Tx,
  id: Text,
  sent: Edit<Details>,
) -> ProofOnly<Bool> fails nothing {
  claim result

  spec before = db
  _ = drafting.set_details(user, edit db, edit tx, id, sent) catch _ { return proof_only(true) }
  proof_only(
    before.stored(id)?.details == sent.stand_in().was
      and db.stored(id)?.details == sent.stand_in().now
      and texts(db, id) == texts(before, id)
  )
}

// ## Translators

pub fn the_job_that_is_sent_follows_the_edits(
  user: User,
  db: State,
  at: Now,
  id: Text,
) -> ProofOnly<Bool> fails nothing {
  claim result

  shown = detail.get(user, db, at, id) catch _ { return proof_only(db.stored(id) is none) }
  proof_only(
    db.stored(id) is some(saved)
      and shown.job == saved.job()
      and shown.stage == stage.of(saved, db.published.row(id))
      and shown.agreed == saved.agreement?.pair
  )
}

pub fn a_confirmation_is_accepted_just_when_fit(
  user: User,
  edit db: State,
  edit tx: Tx,
  id: Text,
  sent: Confirmation,
) -> ProofOnly<Bool> fails nothing {
  claim result

  spec is_fit = roles.with_rank(tx.role).may(:translate)
    and db.stored(id) is some(was)
    and not was.is_archived
    and was.accepts(sent)
    and (not was.english.is_edited or may_be_saved(sent.pair.welsh))
    and (not was.welsh.is_edited or may_be_saved(sent.pair.english))
    and not (sent.reconciliation is some(note) and looks_blank(note))

  translating.confirm(user, edit db, edit tx, id, sent) catch _ { return proof_only(not is_fit) }
  proof_only(is_fit)
}

pub fn a_confirmation_saves_what_was_sent(
  user: User,
  edit db: State,
  edit tx: Tx,
  id: Text,
  sent: Confirmation,
) -> ProofOnly<Bool> fails nothing {
  claim result

  spec before = db
  spec was_double = db.stored(id)?.job() == some(:reconcile)
  translating.confirm(user, edit db, edit tx, id, sent) catch _ { return proof_only(true) }
  proof_only(
    db.stored(id) is some(now)
      and now.job() is none
      and now.agreement?.pair == sent.pair
      and now.details == before.stored(id)?.details
      and (not was_double or now.agreement?.reconciliation == sent.reconciliation)
  )
}

// However long ago a translator was sent a job, they can't confirm over words that it didn't show.
pub fn no_wording_is_confirmed_unread(
  user: User,
  earlier: State,
  at: Now,
  edit db: State,
  edit tx: Tx,
  id: Text,
  sent: Confirmation,
) -> ProofOnly<Bool> fails nothing {
  claim result

  shown = detail.get(user, earlier, at, id) catch _ { return proof_only(true) }
  if sent.opened != shown.versions { return proof_only(true) }
  spec is_as_shown = not is_later(db, earlier, id) or texts(db, id) == shown.texts
  translating.confirm(user, edit db, edit tx, id, sent) catch _ { return proof_only(true) }
  proof_only(is_as_shown)
}

// ## Editors

// An editor's screen marks what Publish will change by comparing with these.
pub fn what_is_sent_as_public_is_what_visitors_get(
  user: User,
  db: State,
  at: Now,
  id: Text,
) -> ProofOnly<Bool> fails nothing {
  claim result

  shown = detail.get(user, db, at, id) catch _ { return proof_only(true) }
  up = noticeboard.get(none, db, at, id) catch _ {
    return proof_only(shown.published is none and shown.published_topic is none)
  }

  proof_only(shown.published == up.pair and shown.published_topic == up.topic)
}

// Whether this is an editor, whose screen showed the notice as it stands, and it hasn't just come
// down.
spec fn may_decide(db: State, tx: Tx, seen: Decision) -> Bool {
  roles.with_rank(tx.role).may(:publish)
    and db.stored(seen.id) is some(saved)
    and seen.standing.versions == saved.versions()
    and seen.standing.agreement_count == (saved.agreement?.number else 0)
    and seen.standing.details == saved.details
    and seen.standing.decision_count == saved.decision_count
    and seen.standing.times == saved.times
    and not (saved.times.down is some(down) and down.at <= tx.now)
}

pub fn a_publish_is_accepted_just_when_fit(
  user: User,
  edit db: State,
  edit tx: Tx,
  sent: Seen<Decision>,
  down: LocalTime?,
) -> ProofOnly<Bool> fails nothing {
  claim result

  spec up = db.published.row(sent.value.id)
  spec is_fit = may_decide(db, tx, sent.value)
    and db.stored(sent.value.id) is some(was)
    and not was.is_archived
    and was.job() is none
    and (up is none or up?.pair != was.agreement?.pair or up?.topic != was.details.topic)

  // A time that's sent with it may be refused too.
  publishing.publish(user, edit db, edit tx, sent, down: down) catch _ {
    return proof_only(not is_fit or down is not none)
  }

  proof_only(is_fit)
}

// However long ago an editor was sent a notice, Publish puts up the pair and the topic that it
// showed.
pub fn no_pair_is_published_unread(
  user: User,
  earlier: State,
  at: Now,
  edit db: State,
  edit tx: Tx,
  id: Text,
  sent: Seen<Decision>,
  down: LocalTime?,
) -> ProofOnly<Bool> fails nothing {
  claim result

  spec before = db
  shown = detail.get(user, earlier, at, id) catch _ { return proof_only(true) }
  if sent.value != shown.decision { return proof_only(true) }
  publishing.publish(user, edit db, edit tx, sent, down: down) catch _ { return proof_only(true) }
  proof_only(
    not is_later(before, earlier, id)
      or (db.published.row(id) is some(up)
        and up.pair == shown.agreed
        and up.topic == shown.details.topic
        and texts(before, id) == shown.texts)
  )
}

// All that Publish changes in a notice is its date, and only one that the editor was sent.
pub fn no_date_is_cleared_unseen(
  user: User,
  earlier: State,
  at: Now,
  edit db: State,
  edit tx: Tx,
  id: Text,
  sent: Seen<Decision>,
  down: LocalTime?,
) -> ProofOnly<Bool> fails nothing {
  claim result

  spec before = db
  shown = detail.get(user, earlier, at, id) catch _ { return proof_only(true) }
  if sent.value != shown.decision { return proof_only(true) }
  publishing.publish(user, edit db, edit tx, sent, down: down) catch _ { return proof_only(true) }
  proof_only(
    before.stored(id) is some(was)
      and db.stored(id) is some(now)
      and was.details == shown.details
      and now.details == Details { topic: was.details.topic, needed_by: none }
      and rules.has_same_texts(was, now)
  )
}

pub fn a_take_down_works_just_when_fit(
  user: User,
  edit db: State,
  edit tx: Tx,
  sent: Seen<Decision>,
) -> ProofOnly<Bool> fails nothing {
  claim result

  spec is_fit = may_decide(db, tx, sent.value) and db.published.row(sent.value.id) is not none
  publishing.take_down(user, edit db, edit tx, sent) catch _ { return proof_only(not is_fit) }
  proof_only(is_fit and db.published.row(sent.value.id) is none)
}

// Visitors see these dates, so they mustn't come from the work on a notice.
pub fn a_publication_is_dated_by_publishing_alone(
  user: User,
  edit db: State,
  edit tx: Tx,
  sent: Seen<Decision>,
  down: LocalTime?,
) -> ProofOnly<Bool> fails nothing {
  claim result

  spec first_at = db.published.row(sent.value.id)?.first_at else tx.now
  spec now = tx.now
  publishing.publish(user, edit db, edit tx, sent, down: down) catch _ { return proof_only(true) }
  proof_only(
    db.published.row(sent.value.id) is some(up) and up.at == now and up.first_at == first_at
  )
}

// ## Times

// However long ago an editor was sent a notice, they schedule the pair and the topic that it
// showed, over the times that it showed. `State.rules` then keeps those as they are while it's
// scheduled.
pub fn no_pair_is_scheduled_unread(
  user: User,
  earlier: State,
  at: Now,
  edit db: State,
  edit tx: Tx,
  id: Text,
  sent: Seen<Decision>,
  up: LocalTime,
  down: LocalTime?,
) -> ProofOnly<Bool> fails nothing {
  claim result

  spec before = db
  shown = detail.get(user, earlier, at, id) catch _ { return proof_only(true) }
  if sent.value != shown.decision { return proof_only(true) }
  publishing.schedule(user, edit db, edit tx, sent, up, down) catch _ { return proof_only(true) }
  proof_only(
    not is_later(before, earlier, id)
      or (before.stored(id)?.times == shown.times
        and db.stored(id) is some(now)
        and now.times.up is not none
        and now.job() is none
        and now.agreement?.pair == shown.agreed
        and now.details == shown.details)
  )
}

pub fn no_time_is_changed_unseen(
  user: User,
  edit db: State,
  edit tx: Tx,
  sent: Seen<Decision>,
  work: Work,
) -> ProofOnly<Bool> fails nothing {
  claim result

  if work is not :schedule(_, _) | :cancel_schedule | :set_down_time(_) { return proof_only(true) }
  spec is_fit = may_decide(db, tx, sent.value)
  work.carry_out(user, edit db, edit tx, sent) catch _ { return proof_only(true) }
  proof_only(is_fit)
}

pub fn a_time_to_come_down_lasts_through_a_publish(
  user: User,
  edit db: State,
  edit tx: Tx,
  sent: Seen<Decision>,
) -> ProofOnly<Bool> fails nothing {
  claim result

  spec down = db.stored(sent.value.id)?.times.down
  publishing.publish(user, edit db, edit tx, sent) catch _ { return proof_only(true) }
  proof_only(
    db.stored(sent.value.id)?.times == Times { down }
      and db.published.row(sent.value.id)?.until == down?.at
  )
}

// The timers do nothing early, and when they're run they do all that's due.
pub fn a_timer_does_just_what_is_due(edit db: State, edit tx: Tx, id: Text) -> ProofOnly<Bool>
    fails nothing {
  claim result

  spec before = db
  spec now = tx.now
  spec is_up_due = db.stored(id)?.times.up is some(timer) and timer.at <= tx.now
  spec is_down_due = db.stored(id)?.times.down is some(timer) and timer.at <= tx.now
  timers.carry_out(edit db, edit tx, id) catch _ {
    return proof_only(not is_up_due and not is_down_due)
  }

  proof_only(
    before.stored(id) is some(was)
      and if is_down_due {
        db.published.row(id) is none
      } else {
        is_up_due
          and was.job() is none
          and db.published.row(id) is some(up)
          and up.pair == was.agreement?.pair
          and up.topic == was.details.topic
          and up.at == now
          and up.first_at == (before.published.row(id)?.first_at else now)
          and up.until == was.times.down?.at
      }
  )
}

// ## Copies

spec fn needs_correcting(notice: Notice) -> Bool {
  any language: Language {
    notice.side(language).wording is some(wording) and not may_be_saved(wording)
  }
}

// Whoever sends it, and whether the notice is public, Ended, archived or itself a copy.
pub fn a_copy_is_accepted_just_when_fit(
  user: User,
  edit db: State,
  edit tx: Tx,
  sent: Seen<Original>,
) -> ProofOnly<Bool> fails nothing {
  claim result

  spec is_fit = db.stored(sent.value.id) is some(saved)
    and sent.value.versions == saved.versions()
    and sent.value.topic == saved.details.topic
    and not needs_correcting(saved)

  _ = drafting.make_copy(user, edit db, edit tx, sent) catch _ { return proof_only(not is_fit) }
  proof_only(is_fit)
}

// However long ago someone was sent a notice, their copy has the wording and the topic that it
// showed.
pub fn no_notice_is_copied_unread(
  user: User,
  earlier: State,
  at: Now,
  edit db: State,
  edit tx: Tx,
  id: Text,
  sent: Seen<Original>,
) -> ProofOnly<Bool> fails nothing {
  claim result

  spec before = db
  shown = detail.get(user, earlier, at, id) catch _ { return proof_only(true) }
  if sent.value != (Original { id, versions: shown.versions, topic: shown.details.topic }) {
    return proof_only(true)
  }

  new_id = drafting.make_copy(user, edit db, edit tx, sent) catch _ { return proof_only(true) }
  proof_only(
    not is_later(before, earlier, id)
      or (texts(db, new_id) == shown.texts
        and db.stored(new_id)?.details == Details { topic: shown.details.topic }
        and db.stored(new_id)?.copied_from == id)
  )
}

// Copying is no way around a translator.
pub fn a_copy_is_ready_just_when_its_original_has_no_job(
  user: User,
  edit db: State,
  edit tx: Tx,
  sent: Seen<Original>,
) -> ProofOnly<Bool> fails nothing {
  claim result

  spec before = db
  id = drafting.make_copy(user, edit db, edit tx, sent) catch _ { return proof_only(true) }
  proof_only(
    before.stored(sent.value.id) is some(original)
      and db.stored(id) is some(new)
      and new.job() == original.job()
      and new.agreement?.pair == original.agreement?.pair
      and (stage.of(new, none) is :ready) == (original.job() is none)
  )
}

// Visitors' queries depend on `published` alone (privacy.stet), so they can't tell either.
pub fn copying_changes_nothing_that_was_there(
  user: User,
  edit db: State,
  edit tx: Tx,
  sent: Seen<Original>,
) -> ProofOnly<Bool> fails nothing {
  claim result

  spec before = db
  id = drafting.make_copy(user, edit db, edit tx, sent) catch _ { return proof_only(true) }
  proof_only(
    before.stored(id) is none
      and id != sent.value.id
      and changes_only(db, before, id)
      and identical(db.published, before.published)
  )
}

// ## Admins
// `State.rules` keeps an invitation's sender for as long as it's waiting, so none of theirs is.

spec fn has_invited_nobody(db: State, sender_id: Str) -> Bool {
  every id: Text { db.invited_by.row(id) != sender_id }
}

pub fn a_disabled_admin_has_no_invitations(
  staff: Staff,
  edit db: State,
  edit tx: Tx,
  id: Text,
) -> ProofOnly<Bool> fails nothing {
  claim result

  people.set_disabled(staff, edit db, edit tx, id, true) catch _ { return proof_only(true) }
  proof_only(has_invited_nobody(db, id))
}

pub fn a_demoted_admin_has_no_invitations(
  staff: Staff,
  edit db: State,
  edit tx: Tx,
  id: Text,
  role: Role,
) -> ProofOnly<Bool> fails nothing {
  claim result

  people.set_role(staff, edit db, edit tx, id, role) catch _ { return proof_only(true) }
  proof_only(role is :admin or has_invited_nobody(db, id))
}
