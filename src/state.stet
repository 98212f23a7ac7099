// What the server saves, and the rules that every change has to follow. Rows are held in memory,
// and each change is synced to a log on disk before the reply is sent.
import server/members
import server/private_rows { Private, Reader }
import server/saved_state
import server/store
import ../share/topics { Topic }
import ../share/wording { Pair, looks_blank }
import ./history { Entry, changes_between }
import ./notice { Notice }
import ./roles { Role }
import ./rules
import ./terms { Term }

// A form shows the message that follows each `where`.
pub type UserName = Text
  where not it.is_blank() and it.char_count() <= 100, "Enter a name of up to 100 characters."

// The owner of every private row. Only access.stet and the rules can look inside one.
pub const board = "board"

pub fn private<T>(take row: T) -> Private<T> { Private(board, row) }

// What visitors see of a notice. It's a copy, so that work on the notice can't disturb it.
pub data Publication {
  pair: Pair,
  topic: Topic,
  first_at: Moment,
  at: Moment,
  until: Moment? = none,  // its notice's time to come down
}

// The row is only removed some time after `until`, so visitors' queries have to ask this.
pub fn Publication.is_up_at(self, now: Moment) -> Bool { not (@until is some(end) and end <= now) }

pub data NoticeIndexes { next_time: store.Due }

pub NoticeIndexes is store.Indexes<Text, Private<Notice>> {
  fn add_keys(edit self, _id: Text, stored: Private<Notice>) {
    at = stored.read_for_index(@next_time).times.next()
    @next_time.add(at)
  }
}

pub type State {
  // By user id. Show these to others, and not email addresses.
  pub names: store.Table<Text, UserName> = store.Table(),

  // By user id, the admin who last invited them. An earlier release didn't keep this.
  pub invited_by: store.Table<Text, Text> = store.Table(),

  // By id.
  pub readonly notices: store.Table<Text, Private<Notice>, store.InMemory, NoticeIndexes> =
    store.Table(),

  // By the notice's id, and then in the order that things happened.
  pub history: store.Table<(Text, Text), Private<Entry>> = store.Table(),
  pub readonly published: store.Table<Text, Publication> = store.Table(),  // by the notice's id
  pub terms: store.Table<Text, Term> = store.Table(),                      // by id
}

pub State is store.Tables

pub fn State.put_notice(edit self, id: Str, take saved: Notice) {
  spec written = saved
  @notices.put(id, private(saved))

  // The proofs of `rules` are too long to find without this.
  prove @stored(id) is some(row) and identical(row, written)
}

pub fn State.put_up(edit self, id: Str, take up: Publication) { @published.put(id, up) }
pub fn State.take_down(edit self, id: Str) { @published.remove(id) }

// This does nothing if the notice isn't public.
pub fn State.keep_up_until(edit self, id: Str, until: Moment?) {
  if @published.get(id) is some(up) and up.until != until {
    @published.put(id, Publication { ..up, until })
  }
}

pub fn State.public_at(self, now: Moment, id: Str) -> Publication? {
  up = try @published.get(id)
  if up.is_up_at(now) { up } else { none }
}

// For claims, which may look inside any notice since they never run.
pub spec fn State.stored(self, id: Str) -> Notice? {
  (try @notices.row(id)).read(private_rows.read_as(board))
}

pub spec fn State.stored_entry(self, key: (Text, Text)) -> Entry? {
  (try @history.row(key)).read(private_rows.read_as(board))
}

pub const database = saved_state.Database<State>.new()

// Users sign in with an email address that they've shown is theirs. Their session is in a cookie.
pub const store_options: saved_state.Options = saved_state.Options {
  members: members.Options {
    token_transport: :cookie,
    names: :confirmed_emails,
    // So that an admin who leaves can be removed by another.
    top_role: Role.admin.rank(),
  },
}

pub State is saved_state.Stored {
  keeps_members = true
  keeps_jobs = true
  staff_role = Role.admin.rank()  // The lowest rank for an export that takes `Staff`.

  // This runs after every change, whichever mutation, job or sign-up made it. If a rule is broken,
  // nothing is saved. Each `proved require` shows that no mutation can break its rule.
  fn rules(before: State, after: State, edit tx: saved_state.Tx) {
    // A new table won't compile until it's listed here. Give it a rule, or write `name: _`.
    State { names, invited_by, notices, history, published, terms } = after

    only_own_name = names.all_changes(before.names, (member_id, _, _) => member_id == tx.user_id)
    kept_names = tx.keeps_rule(
      "only an admin can set someone else's name",
      only_own_name or tx.role >= Role.admin.rank(),
    )
    proved require kept_names

    role = roles.with_rank(tx.role)
    reader = private_rows.read_as(board)

    by_sender = invited_by.all_changes(before.invited_by, (_, _, new_row) => {
      new_row is none or (new_row == tx.user_id and tx.role >= Role.admin.rank())
    })

    kept_sender = tx.keeps_rule("only an admin invites, in their own name", by_sender)
    proved require kept_sender

    // This is only guarded, since a proof can't see into `tx.members`.
    are_ended = invited_by.all_changes(before.invited_by, (id, _, new_row) => {
      new_row is not none or tx.members.get(id)?.invited != true
    })

    tx.guard_rule("an invitation's sender is known for as long as it's waiting", are_ended)

    are_kept = notices.all_changes(before.notices, (_, old_row, new_row) => {
      author_id = if old_row is none { tx.user_id } else { notice_in(reader, old_row).author_id }
      new_row?.owner == board and notice_in(reader, new_row).author_id == author_id
    })

    kept_notices = tx.keeps_rule("a notice is never deleted, or put in another's name", are_kept)
    proved require kept_notices

    are_copies = notices.all_changes(before.notices, (_, old_row, new_row) => {
      now = notice_in(reader, new_row)
      if not rules.is_newly_copied(notice_in(reader, old_row), now) { return true }
      old_row is none
        and now.copied_from is some(id)
        and before.notices.has(id)
        and rules.starts_as_a_copy(notice_in(reader, before.notices.get(id)), now)
    })

    kept_copies = tx.keeps_rule("a copy is new, with its original's texts and job", are_copies)
    proved require kept_copies

    opens_jobs = all_notices(reader, before, after, rules.edits_open_a_job)
    kept_jobs = tx.keeps_rule("any edit opens a job, which only a confirmation closes", opens_jobs)
    proved require kept_jobs

    is_counted = all_notices(reader, before, after, rules.versions_count_changes)
    kept_versions = tx.keeps_rule("every change of wording gets a new version", is_counted)
    proved require kept_versions

    are_numbered = all_notices(reader, before, after, rules.counts_go_up)
    kept_numbers = tx.keeps_rule("agreements and decisions are counted", are_numbered)
    proved require kept_numbers

    by_translator = all_notices(reader, before, after, (was, now) => {
      not rules.is_newly_agreed(was, now)
        or (role.may(:translate) and now.agreement?.translator_id == tx.user_id)
    })

    kept_translator = tx.keeps_rule("only a translator confirms, in their own name", by_translator)
    proved require kept_translator

    as_opened = all_notices(reader, before, after, rules.is_confirmed_as_opened)
    kept_as_opened = tx.keeps_rule("neither text has changed since the job was opened", as_opened)
    proved require kept_as_opened

    reconciled = all_notices(reader, before, after, rules.double_edits_are_reconciled)
    kept_reconciled = tx.keeps_rule("edits to both sides are reconciled", reconciled)
    proved require kept_reconciled

    same_source = all_notices(reader, before, after, rules.translation_keeps_its_source)
    kept_source = tx.keeps_rule("a translation doesn't change its source", same_source)
    proved require kept_source

    in_step = all_notices(reader, before, after, (was, now) => {
      rules.matches_its_agreement(now) or not rules.matches_its_agreement(was)
    })

    kept_in_step = tx.keeps_rule("wording that differs from the agreement has a job", in_step)
    proved require kept_in_step

    is_frozen = all_notices(reader, before, after, rules.stays_as_archived)
    kept_frozen = tx.keeps_rule("an archived notice stays as it is", is_frozen)
    proved require kept_frozen

    by_archivist = all_notices(reader, before, after, (was, now) => {
      now.is_archived == was.is_archived or role.may(:publish)
    })

    kept_archivist = tx.keeps_rule("only an editor archives or restores", by_archivist)
    proved require kept_archivist

    are_agreed = published.all_changes(before.published, (id, old_row, new_row) => {
      up = new_row else return true
      rules.as_shown(new_row) == rules.as_shown(old_row)
        or rules.is_agreed_as(notice_in(reader, notices.get(id)), up.pair)
    })

    kept_agreed = tx.keeps_rule("only a pair that was confirmed together is published", are_agreed)
    proved require kept_agreed

    by_editor = published.all_changes(before.published, (id, _, new_row) => {
      role.may(:publish)
        or rules.was_decided_beforehand(notice_in(reader, before.notices.get(id)), new_row, tx.now)
    })

    kept_editor = tx.keeps_rule("only an editor changes the public page", by_editor)
    proved require kept_editor

    stays_up = published.all_changes(before.published, (id, _, _) => {
      rules.has_same_texts(
        notice_in(reader, before.notices.get(id)),
        notice_in(reader, notices.get(id)),
      )
    })

    kept_up = tx.keeps_rule("no edit or confirmation changes the public page", stays_up)
    proved require kept_up

    is_decided = published.all_changes(before.published, (id, _, _) => {
      notice_in(reader, notices.get(id)).decision_count
          > notice_in(reader, before.notices.get(id)).decision_count
        and history.count_under(id) > before.history.count_under(id)
    })

    kept_decided = tx.keeps_rule("the public page changes only by a recorded decision", is_decided)
    proved require kept_decided

    are_set = all_notices(reader, before, after, (was, now) => {
      rules.sets_no_time(was.times, now.times)
        or (role.may(:publish) and rules.sets_times_as(was.times, now.times, tx.user_id, tx.now))
    })

    kept_set = tx.keeps_rule("only an editor sets a time, in their own name and ahead", are_set)
    proved require kept_set

    as_read = all_notices(reader, before, after, rules.stays_as_scheduled)
    kept_as_read = tx.keeps_rule("a scheduled notice stays as its editor read it", as_read)
    proved require kept_as_read

    is_fixed = history.all_old_rows(before.history, _ => false)
    kept_history = tx.keeps_rule("the history is never rewritten", is_fixed)
    proved require kept_history

    is_recorded = notices.all_changes(before.notices, (id, _, _) => {
      history.count_under(id) > before.history.count_under(id)
    })

    kept_recorded = tx.keeps_rule("every change to a notice is in its history", is_recorded)
    proved require kept_recorded

    is_named = all_entries(reader, before, after, (id, entry, _, _) => {
      rules.names_the_public_change(entry.event, before.published.get(id), published.get(id))
    })

    kept_named = tx.keeps_rule("the history says Publish or Take down just when it was", is_named)
    proved require kept_named

    are_signed = all_entries(reader, before, after, (id, entry, was, _) => {
      notices.has(id) and entry.at == tx.now and rules.is_signed(entry, tx.user_id, was.times)
    })

    kept_signed = tx.keeps_rule("the history says who acted on a notice, and when", are_signed)
    proved require kept_signed

    are_decided = all_entries(reader, before, after, (_, entry, _, _) => {
      role.may(:publish) or entry.due is not none or not rules.is_for_editors(entry.event)
    })

    kept_theirs = tx.keeps_rule("a decision is an editor's, made then or beforehand", are_decided)
    proved require kept_theirs

    are_true = all_entries(reader, before, after, (_, entry, was, now) => {
      rules.names_the_change(entry.event, entry.note, was, now)
    })

    kept_true = tx.keeps_rule("the history says what was done to a notice", are_true)
    proved require kept_true

    are_quoted = all_entries(reader, before, after, (_, entry, was, now) => {
      entry.changes == changes_between(was, now)
    })

    kept_quoted = tx.keeps_rule("the history has the wording before and after", are_quoted)
    proved require kept_quoted

    are_left = all_entries(reader, before, after, (id, entry, was, now) => {
      not before.notices.has(id) or rules.allows_details(entry.event, was.details, now.details)
    })

    kept_details = tx.keeps_rule("no other work changes a topic or a date", are_left)
    proved require kept_details

    are_given = all_entries(reader, before, after, (id, entry, was, now) => {
      rules.gives_details(
        entry,
        if before.notices.has(id) { was.details } else { none },
        now.details,
      )
    })

    kept_given = tx.keeps_rule("the history has the topic and the date before and after", are_given)
    proved require kept_given

    times_are_left = all_entries(reader, before, after, (_, entry, was, now) => {
      rules.allows_times(entry.event, was.times, now.times)
    })

    kept_times = tx.keeps_rule("no other work changes a notice's times", times_are_left)
    proved require kept_times

    are_timed = all_entries(reader, before, after, (_, entry, was, now) => {
      rules.gives_times(entry, was.times, now.times)
    })

    kept_timed = tx.keeps_rule("the history has the times before and after", are_timed)
    proved require kept_timed

    are_visible = all_entries(
      reader,
      before,
      after,
      (_, entry, _, _) => rules.has_nothing_blank(entry),
    )
      and terms.all_changes(before.terms, (_, _, new_row) => {
        term = new_row else return true
        not looks_blank(term.welsh) and not looks_blank(term.english)
      })

    kept_visible = tx.keeps_rule("nothing new looks blank", are_visible)
    proved require kept_visible

    are_lines =
      all_entries(reader, before, after, (_, entry, _, _) => { rules.has_one_line_titles(entry) })

    kept_lines = tx.keeps_rule("a new title is one line", are_lines)
    proved require kept_lines

    by_translators = terms.all_changes(before.terms, (_, _, _) => role.may(:translate))
    kept_glossary = tx.keeps_rule("only a translator changes the glossary", by_translators)
    proved require kept_glossary
  }

  // This is proved of every change too, and a new release tests it on the rows that it starts with.
  fn invariants(before: State, after: State, edit checks: saved_state.Checks) {
    reader = private_rows.read_as(board)
    is_off = after.notices.all_changes(
      before.notices,
      (id, _, _) => is_off_if_archived(reader, after, id),
    )
      and after.published.all_changes(
        before.published,
        (id, _, _) => is_off_if_archived(reader, after, id),
      )

    kept_off = checks.keeps_rule("an archived notice isn't on the public page", is_off)
    proved require kept_off

    are_fit = after.notices.all_changes(before.notices, (id, _, _) => {
      has_fit_times(reader, after, id) or not has_fit_times(reader, before, id)
    })
      and after.published.all_changes(before.published, (id, _, _) => {
        has_fit_times(reader, after, id) or not has_fit_times(reader, before, id)
      })

    kept_fit = checks.keeps_rule("a notice's times fit it and the public page", are_fit)
    proved require kept_fit
  }
}

fn is_off_if_archived(reader: Reader, db: State, id: Str) -> Bool {
  not (notice_in(reader, db.notices.get(id)).is_archived and db.published.has(id))
}

fn has_fit_times(reader: Reader, db: State, id: Str) -> Bool {
  rules.has_fit_times(notice_in(reader, db.notices.get(id)), db.published.get(id))
}

// Tests each notice that changed, as it was and as it is now. That leaves out a new copy, whose own
// rule allows just the texts and the agreement that its original had.
fn all_notices(
  reader: Reader,
  before: State,
  after: State,
  rule: fn(Notice, Notice) -> Bool,
) -> Bool {
  after.notices.all_changes(before.notices, (_, old_row, new_row) => {
    (was, now) = (notice_in(reader, old_row), notice_in(reader, new_row))
    rules.is_newly_copied(was, now) or rule(was, now)
  })
}

// Tests each entry that was written, with its notice's id, and that notice as it was and is now. So
// a change does just one thing to a notice, and its entry has to say what.
fn all_entries(
  reader: Reader,
  before: State,
  after: State,
  rule: fn(Text, Entry, Notice, Notice) -> Bool,
) -> Bool {
  after.history.all_changes(before.history, ((id, _), _, new_row) => {
    stored = new_row else return true
    entry = stored.read(reader) else return false
    was = notice_in(reader, before.notices.get(id))
    rule(id, entry, was, notice_in(reader, after.notices.get(id)))
  })
}

// To the rules, a notice that doesn't exist is one in which nothing has been written.
fn notice_in(reader: Reader, row: Private<Notice>?) -> Notice {
  stored = row else return Notice { author_id: "" }
  stored.read(reader) else Notice { author_id: "" }
}
