// What each request does, which `State.rules` can't see. Nothing calls these functions. Each sends
// a request to the real mutation, and is proved to return true for any request and any saved rows.
//
// They aren't claims on the mutations, since the rules' proofs would then know only those claims.
import server/backend { Tx, User }
import ../share/wording { Texts }
import ./detail
import ./notice { Confirmation, Notice }
import ./roles
import ./rules
import ./state { State }
import ./translating

// ## Screens that are out of date

// `State.rules` holds each change to this, and so by the lemma below it holds over any number.
spec fn may_become(was: Notice, now: Notice) -> Bool { rules.versions_count_changes(was, now) }

pub proof fn holds_over_many_changes(first: Notice, second: Notice, third: Notice) {
  claim may_become(first, first)
  claim if may_become(first, second) and may_become(second, third) { may_become(first, third) }
}

spec fn is_later(db: State, earlier: State, id: Str) -> Bool {
  earlier.stored(id) is some(was) and db.stored(id) is some(now) and may_become(was, now)
}

spec fn texts(db: State, id: Str) -> Texts {
  Texts { welsh: db.stored(id)?.welsh.wording, english: db.stored(id)?.english.wording }
}

// ## Translators

pub fn a_confirmation_is_accepted_just_when_fit(
  user: User,
  edit db: State,
  edit tx: Tx,
  id: Text,
  sent: Confirmation,
) -> ProofOnly<Bool> fails nothing {
  claim result

  spec is_fit = roles.with_rank(tx.role).may(:translate)
    and db.stored(id) is some(was)
    and not was.is_archived
    and was.accepts(sent)

  translating.confirm(user, edit db, edit tx, id, sent) catch _ { return proof_only(not is_fit) }
  proof_only(is_fit)
}

pub fn a_confirmation_saves_what_was_sent(
  user: User,
  edit db: State,
  edit tx: Tx,
  id: Text,
  sent: Confirmation,
) -> ProofOnly<Bool> fails nothing {
  claim result

  spec was_double = db.stored(id)?.job() == some(:reconcile)
  translating.confirm(user, edit db, edit tx, id, sent) catch _ { return proof_only(true) }
  proof_only(
    db.stored(id) is some(now)
      and now.job() is none
      and now.agreement?.pair == sent.pair
      and (not was_double or now.agreement?.reconciliation == sent.reconciliation)
  )
}

// However long ago a translator was sent a job, they can't confirm over words that it didn't show.
pub fn no_wording_is_confirmed_unread(
  user: User,
  earlier: State,
  edit db: State,
  edit tx: Tx,
  id: Text,
  sent: Confirmation,
) -> ProofOnly<Bool> fails nothing {
  claim result

  shown = detail.get(user, earlier, id) catch _ { return proof_only(true) }
  if sent.opened != shown.versions { return proof_only(true) }
  spec is_as_shown = not is_later(db, earlier, id) or texts(db, id) == shown.texts
  translating.confirm(user, edit db, edit tx, id, sent) catch _ { return proof_only(true) }
  proof_only(is_as_shown)
}
