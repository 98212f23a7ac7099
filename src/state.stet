// What the server saves, and the rules that every change has to follow. Rows are held in memory,
// and each change is synced to a log on disk before the reply is sent.
import server/members
import server/private_rows { Private, Reader }
import server/saved_state { Tx }
import server/store
import ../share/topics { Topic }
import ../share/typed_text { UserName, looks_blank }
import ../share/wording { Pair }
import ./history { Entry, changes_between }
import ./notice { Notice }
import ./roles { Role }
import ./rules
import ./terms { Term }

// The owner of every private row. Only access.stet and the rules can look inside one.
pub const board = "board"

pub fn private<T>(take row: T) -> Private<T> { Private(board, row) }

// What visitors see of a notice. It's a copy, so that work on the notice can't disturb it.
pub data Publication {
  pair: Pair,
  topic: Topic,
  first_at: Moment,
  at: Moment,
  until: Moment? = none,  // its notice's time to come down
}

// The row is only removed some time after `until`, so visitors' queries have to ask this.
pub fn Publication.is_up_at(self, now: Moment) -> Bool { not (@until is some(end) and end <= now) }

pub data NoticeIndexes { next_time: store.Due }

pub NoticeIndexes is store.Indexes<Text, Private<Notice>> {
  fn add_keys(edit self, _id: Text, stored: Private<Notice>) {
    at = stored.read_for_index(@next_time).times.next()
    @next_time.add(at)
  }
}

pub type State {
  // By user id. Show these to others, and not email addresses.
  pub names: store.Table<Text, UserName> = store.Table(),

  // By user id, the admin who last invited them. An earlier release didn't keep this.
  pub invited_by: store.Table<Text, Text> = store.Table(),

  // By id.
  pub readonly notices: store.Table<Text, Private<Notice>, store.InMemory, NoticeIndexes> =
    store.Table(),

  // By the notice's id, and then in the order that things happened.
  pub history: store.Table<(Text, Text), Private<Entry>> = store.Table(),
  pub readonly published: store.Table<Text, Publication> = store.Table(),  // by the notice's id
  pub terms: store.Table<Text, Term> = store.Table(),                      // by id
}

pub State is store.Tables

pub fn State.put_notice(edit self, id: Str, take saved: Notice) {
  spec written = saved
  @notices.put(id, private(saved))

  // The proofs of `rules` are too long to find without this.
  prove @stored(id) is some(row) and identical(row, written)
}

pub fn State.put_up(edit self, id: Str, take up: Publication) { @published.put(id, up) }
pub fn State.take_down(edit self, id: Str) { @published.remove(id) }

// This does nothing if the notice isn't public.
pub fn State.keep_up_until(edit self, id: Str, until: Moment?) {
  if @published.get(id) is some(up) and up.until != until {
    @published.put(id, Publication { ..up, until })
  }
}

pub fn State.public_at(self, now: Moment, id: Str) -> Publication? {
  up = try @published.get(id)
  if up.is_up_at(now) { up } else { none }
}

// For claims, which may look inside any notice since they never run.
pub spec fn State.stored(self, id: Str) -> Notice? {
  (try @notices.row(id)).read(private_rows.read_as(board))
}

pub spec fn State.stored_entry(self, key: (Text, Text)) -> Entry? {
  (try @history.row(key)).read(private_rows.read_as(board))
}

pub const database = saved_state.Database<State>.new()

// Users sign in with an email address that they've shown is theirs. Their session is in a cookie.
pub const store_options: saved_state.Options = saved_state.Options {
  members: members.Options {
    token_transport: :cookie,
    names: :confirmed_emails,
    // So that an admin who leaves can be removed by another.
    top_role: Role.admin.rank(),
  },
}

pub State is saved_state.Stored {
  keeps_members = true
  keeps_jobs = true
  staff_role = Role.admin.rank()  // The lowest rank for an export that takes `Staff`.

  // This runs after every change, whichever mutation, job or sign-up made it. If a rule is broken,
  // nothing is saved. Each `proved require` shows that no mutation can break its rule.
  fn rules(before: State, after: State, edit tx: Tx) {
    // A new table won't compile until it's listed here. Give it a rule below, if it needs one.
    State { names: _, invited_by: _, notices: _, history: _, published: _, terms: _ } = after

    reader = private_rows.read_as(board)
    rules_on_accounts(before, after, edit tx)
    rules_on_new_notices(reader, before, after, edit tx)
    rules_on_jobs(reader, before, after, edit tx)
    rules_on_archiving(reader, before, after, edit tx)
    rules_on_the_public_page(reader, before, after, edit tx)
    rules_on_times(reader, before, after, edit tx)
    rules_on_the_history(reader, before, after, edit tx)
    rules_on_topics_and_dates(reader, before, after, edit tx)
    rules_on_typed_text(reader, before, after, edit tx)

    // The glossary's one rule has to stay here. Only a function with a `proved require` of its own
    // hands those of its helpers on to each mutation, and otherwise none of them can be proved.
    role = roles.with_rank(tx.role)
    only_a_translator_changes_terms = tx.keeps_rule(
      "only a translator changes the glossary",
      after.terms.all_changes(before.terms, (_, _, _) => role.may(:translate)),
    )
    proved require only_a_translator_changes_terms
  }

  // This is proved of every change too, and a new release tests it on the rows that it starts with.
  fn invariants(before: State, after: State, edit checks: saved_state.Checks) {
    reader = private_rows.read_as(board)
    is_off = after.notices.all_changes(
      before.notices,
      (id, _, _) => is_off_if_archived(reader, after, id),
    )
      and after.published.all_changes(
        before.published,
        (id, _, _) => is_off_if_archived(reader, after, id),
      )

    archived_notices_are_off =
      checks.keeps_rule("an archived notice isn't on the public page", is_off)
    proved require archived_notices_are_off

    are_fit = after.notices.all_changes(before.notices, (id, _, _) => {
      has_fit_times(reader, after, id) or not has_fit_times(reader, before, id)
    })
      and after.published.all_changes(before.published, (id, _, _) => {
        has_fit_times(reader, after, id) or not has_fit_times(reader, before, id)
      })

    times_fit = checks.keeps_rule("a notice's times fit it and the public page", are_fit)
    proved require times_fit
  }
}

fn is_off_if_archived(reader: Reader, db: State, id: Str) -> Bool {
  not (notice_in(reader, db.notices.get(id)).is_archived and db.published.has(id))
}

fn has_fit_times(reader: Reader, db: State, id: Str) -> Bool {
  rules.has_fit_times(notice_in(reader, db.notices.get(id)), db.published.get(id))
}

// ## Accounts

fn rules_on_accounts(before: State, after: State, edit tx: Tx) {
  only_an_admin_names_others = tx.keeps_rule(
    "only an admin can set someone else's name",
    after.names.all_changes(before.names, (member_id, _, _) => member_id == tx.user_id)
      or tx.role >= Role.admin.rank(),
  )
  proved require only_an_admin_names_others

  only_an_admin_invites = tx.keeps_rule(
    "only an admin invites, in their own name",
    after.invited_by.all_changes(before.invited_by, (_, _, new_row) => {
      new_row is none or (new_row == tx.user_id and tx.role >= Role.admin.rank())
    }),
  )
  proved require only_an_admin_invites

  // This is only guarded, since a proof can't see into `tx.members`.
  tx.guard_rule(
    "an invitation's sender is known for as long as it's waiting",
    after.invited_by.all_changes(before.invited_by, (id, _, new_row) => {
      new_row is not none or tx.members.get(id)?.invited != true
    }),
  )
}

// ## Drafts and copies

fn rules_on_new_notices(reader: Reader, before: State, after: State, edit tx: Tx) {
  notices_stay_their_authors = tx.keeps_rule(
    "a notice is never deleted, or put in another's name",
    after.notices.all_changes(before.notices, (_, old_row, new_row) => {
      author_id = if old_row is none { tx.user_id } else { notice_in(reader, old_row).author_id }
      new_row?.owner == board and notice_in(reader, new_row).author_id == author_id
    }),
  )
  proved require notices_stay_their_authors

  copies_start_as_their_originals = tx.keeps_rule(
    "a copy is new, with its original's texts and job",
    after.notices.all_changes(before.notices, (_, old_row, new_row) => {
      now = notice_in(reader, new_row)
      if not rules.is_newly_copied(notice_in(reader, old_row), now) { return true }
      old_row is none
        and now.copied_from is some(id)
        and before.notices.has(id)
        and rules.starts_as_a_copy(notice_in(reader, before.notices.get(id)), now)
    }),
  )
  proved require copies_start_as_their_originals
}

// ## Edits, jobs and confirmations

fn rules_on_jobs(reader: Reader, before: State, after: State, edit tx: Tx) {
  role = roles.with_rank(tx.role)
  edits_open_a_job = tx.keeps_rule(
    "any edit opens a job, which only a confirmation closes",
    all_notices(reader, before, after, rules.edits_open_a_job),
  )
  proved require edits_open_a_job

  versions_count_changes = tx.keeps_rule(
    "every change of wording gets a new version",
    all_notices(reader, before, after, rules.versions_count_changes),
  )
  proved require versions_count_changes

  counts_go_up = tx.keeps_rule(
    "agreements and decisions are counted",
    all_notices(reader, before, after, rules.counts_go_up),
  )
  proved require counts_go_up

  only_a_translator_confirms = tx.keeps_rule(
    "only a translator confirms, in their own name",
    all_notices(reader, before, after, (was, now) => {
      not rules.is_newly_agreed(was, now)
        or (role.may(:translate) and now.agreement?.translator_id == tx.user_id)
    }),
  )
  proved require only_a_translator_confirms

  jobs_are_confirmed_as_opened = tx.keeps_rule(
    "neither text has changed since the job was opened",
    all_notices(reader, before, after, rules.is_confirmed_as_opened),
  )
  proved require jobs_are_confirmed_as_opened

  double_edits_are_reconciled = tx.keeps_rule(
    "edits to both sides are reconciled",
    all_notices(reader, before, after, rules.double_edits_are_reconciled),
  )
  proved require double_edits_are_reconciled

  translations_keep_their_source = tx.keeps_rule(
    "a translation doesn't change its source",
    all_notices(reader, before, after, rules.translation_keeps_its_source),
  )
  proved require translations_keep_their_source

  unagreed_wording_has_a_job = tx.keeps_rule(
    "wording that differs from the agreement has a job",
    all_notices(reader, before, after, (was, now) => {
      rules.matches_its_agreement(now) or not rules.matches_its_agreement(was)
    }),
  )
  proved require unagreed_wording_has_a_job
}

// ## Archiving
// `State.invariants` also keeps an archived notice off the public page.

fn rules_on_archiving(reader: Reader, before: State, after: State, edit tx: Tx) {
  role = roles.with_rank(tx.role)
  archived_notices_are_frozen = tx.keeps_rule(
    "an archived notice stays as it is",
    all_notices(reader, before, after, rules.stays_as_archived),
  )
  proved require archived_notices_are_frozen

  only_an_editor_archives = tx.keeps_rule(
    "only an editor archives or restores",
    all_notices(reader, before, after, (was, now) => {
      now.is_archived == was.is_archived or role.may(:publish)
    }),
  )
  proved require only_an_editor_archives
}

// ## The public page

fn rules_on_the_public_page(reader: Reader, before: State, after: State, edit tx: Tx) {
  role = roles.with_rank(tx.role)
  only_confirmed_pairs_go_up = tx.keeps_rule(
    "only a pair that was confirmed together is published",
    after.published.all_changes(before.published, (id, old_row, new_row) => {
      up = new_row else return true
      rules.as_shown(new_row) == rules.as_shown(old_row)
        or rules.is_agreed_as(notice_in(reader, after.notices.get(id)), up.pair)
    }),
  )
  proved require only_confirmed_pairs_go_up

  only_an_editor_changes_the_page = tx.keeps_rule(
    "only an editor changes the public page",
    after.published.all_changes(before.published, (id, _, new_row) => {
      role.may(:publish)
        or rules.was_decided_beforehand(notice_in(reader, before.notices.get(id)), new_row, tx.now)
    }),
  )
  proved require only_an_editor_changes_the_page

  edits_leave_the_page_alone = tx.keeps_rule(
    "no edit or confirmation changes the public page",
    after.published.all_changes(before.published, (id, _, _) => {
      rules.has_same_texts(
        notice_in(reader, before.notices.get(id)),
        notice_in(reader, after.notices.get(id)),
      )
    }),
  )
  proved require edits_leave_the_page_alone

  page_changes_are_recorded = tx.keeps_rule(
    "the public page changes only by a recorded decision",
    after.published.all_changes(before.published, (id, _, _) => {
      notice_in(reader, after.notices.get(id)).decision_count
          > notice_in(reader, before.notices.get(id)).decision_count
        and after.history.count_under(id) > before.history.count_under(id)
    }),
  )
  proved require page_changes_are_recorded

  entries_name_the_public_change = tx.keeps_rule(
    "the history says Publish or Take down just when it was",
    all_entries(reader, before, after, (id, entry, _, _) => {
      rules.names_the_public_change(entry.event, before.published.get(id), after.published.get(id))
    }),
  )
  proved require entries_name_the_public_change
}

// ## Times to go up and come down
// `State.invariants` also keeps a notice's times in step with its job and the public page.

fn rules_on_times(reader: Reader, before: State, after: State, edit tx: Tx) {
  role = roles.with_rank(tx.role)
  only_an_editor_sets_a_time = tx.keeps_rule(
    "only an editor sets a time, in their own name and ahead",
    all_notices(reader, before, after, (was, now) => {
      rules.sets_no_time(was.times, now.times)
        or (role.may(:publish) and rules.sets_times_as(was.times, now.times, tx.user_id, tx.now))
    }),
  )
  proved require only_an_editor_sets_a_time

  scheduled_notices_stay_as_read = tx.keeps_rule(
    "a scheduled notice stays as its editor read it",
    all_notices(reader, before, after, rules.stays_as_scheduled),
  )
  proved require scheduled_notices_stay_as_read

  other_work_leaves_the_times = tx.keeps_rule(
    "no other work changes a notice's times",
    all_entries(reader, before, after, (_, entry, was, now) => {
      rules.allows_times(entry.event, was.times, now.times)
    }),
  )
  proved require other_work_leaves_the_times

  entries_give_the_times = tx.keeps_rule(
    "the history has the times before and after",
    all_entries(reader, before, after, (_, entry, was, now) => {
      rules.gives_times(entry, was.times, now.times)
    }),
  )
  proved require entries_give_the_times
}

// ## The history
// What an entry says of the public page, the times, the topic and the date is with those subjects.

fn rules_on_the_history(reader: Reader, before: State, after: State, edit tx: Tx) {
  role = roles.with_rank(tx.role)
  entries_are_never_rewritten = tx.keeps_rule(
    "the history is never rewritten",
    after.history.all_old_rows(before.history, _ => false),
  )
  proved require entries_are_never_rewritten

  every_change_has_an_entry = tx.keeps_rule(
    "every change to a notice is in its history",
    after.notices.all_changes(before.notices, (id, _, _) => {
      after.history.count_under(id) > before.history.count_under(id)
    }),
  )
  proved require every_change_has_an_entry

  entries_say_who_and_when = tx.keeps_rule(
    "the history says who acted on a notice, and when",
    all_entries(reader, before, after, (id, entry, was, _) => {
      after.notices.has(id) and entry.at == tx.now and rules.is_signed(entry, tx.user_id, was.times)
    }),
  )
  proved require entries_say_who_and_when

  decisions_are_an_editors = tx.keeps_rule(
    "a decision is an editor's, made then or beforehand",
    all_entries(reader, before, after, (_, entry, _, _) => {
      role.may(:publish) or entry.due is not none or not rules.is_for_editors(entry.event)
    }),
  )
  proved require decisions_are_an_editors

  entries_say_what_was_done = tx.keeps_rule(
    "the history says what was done to a notice",
    all_entries(reader, before, after, (_, entry, was, now) => {
      rules.names_the_change(entry.event, entry.note, was, now)
    }),
  )
  proved require entries_say_what_was_done

  entries_give_the_wording = tx.keeps_rule(
    "the history has the wording before and after",
    all_entries(reader, before, after, (_, entry, was, now) => {
      entry.changes == changes_between(was, now)
    }),
  )
  proved require entries_give_the_wording
}

// ## Topics and dates

fn rules_on_topics_and_dates(reader: Reader, before: State, after: State, edit tx: Tx) {
  other_work_leaves_the_details = tx.keeps_rule(
    "no other work changes a topic or a date",
    all_entries(reader, before, after, (id, entry, was, now) => {
      not before.notices.has(id) or rules.allows_details(entry.event, was.details, now.details)
    }),
  )
  proved require other_work_leaves_the_details

  entries_give_the_details = tx.keeps_rule(
    "the history has the topic and the date before and after",
    all_entries(reader, before, after, (id, entry, was, now) => {
      rules.gives_details(
        entry,
        if before.notices.has(id) { was.details } else { none },
        now.details,
      )
    }),
  )
  proved require entries_give_the_details
}

// ## What may be typed

fn rules_on_typed_text(reader: Reader, before: State, after: State, edit tx: Tx) {
  nothing_new_looks_blank = tx.keeps_rule(
    "nothing new looks blank",
    all_entries(reader, before, after, (_, entry, _, _) => rules.has_nothing_blank(entry))
      and after.terms.all_changes(before.terms, (_, _, new_row) => {
        term = new_row else return true
        not looks_blank(term.welsh) and not looks_blank(term.english)
      }),
  )
  proved require nothing_new_looks_blank

  new_titles_are_one_line = tx.keeps_rule(
    "a new title is one line",
    all_entries(reader, before, after, (_, entry, _, _) => rules.has_one_line_titles(entry)),
  )
  proved require new_titles_are_one_line
}

// ## What the rules look at

// Tests each notice that changed, as it was and as it is now. That leaves out a new copy, whose own
// rule allows just the texts and the agreement that its original had.
fn all_notices(
  reader: Reader,
  before: State,
  after: State,
  rule: fn(Notice, Notice) -> Bool,
) -> Bool {
  after.notices.all_changes(before.notices, (_, old_row, new_row) => {
    (was, now) = (notice_in(reader, old_row), notice_in(reader, new_row))
    rules.is_newly_copied(was, now) or rule(was, now)
  })
}

// Tests each entry that was written, with its notice's id, and that notice as it was and is now. So
// a change does just one thing to a notice, and its entry has to say what.
fn all_entries(
  reader: Reader,
  before: State,
  after: State,
  rule: fn(Text, Entry, Notice, Notice) -> Bool,
) -> Bool {
  after.history.all_changes(before.history, ((id, _), _, new_row) => {
    stored = new_row else return true
    entry = stored.read(reader) else return false
    was = notice_in(reader, before.notices.get(id))
    rule(id, entry, was, notice_in(reader, after.notices.get(id)))
  })
}

// To the rules, a notice that doesn't exist is one in which nothing has been written.
fn notice_in(reader: Reader, row: Private<Notice>?) -> Notice {
  stored = row else return Notice { author_id: "" }
  stored.read(reader) else Notice { author_id: "" }
}
