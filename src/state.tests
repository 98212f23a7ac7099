// These tests break each rule in `State.rules` on purpose. The mutations never do, so nothing else
// would notice if a rule were weakened or removed.
import ../share/wording { Language, Pair, Versions, Wording }
import ./helpers/notices { needed }
import ./history { Change, DetailsChange, Event, TimesChange }
import ./notice { Agreement, Confirmation, Details, Side }
import ./times { Timer, Times }

fn words(text: Str) -> Wording { Wording { title: "Notice", body: "{text}" } }

fn pair(welsh: Str, english: Str) -> Pair { Pair { welsh: words(welsh), english: words(english) } }

// A notice that was agreed, and has since been edited in these languages.
fn edited_in(languages: [Language]) -> Notice {
  var sample = Notice.drafted("owen", :english, words("Monday"))
  sample.confirm("tes", Confirmation { opened: sample.versions(), pair: pair("Llun", "Monday") })
  for language in languages { sample.revise(language, words("edited")) }
  sample
}

// What confirming `agreed` would make of a notice, without any of `Notice.confirm`'s checks.
fn forced(was: Notice, agreed: Pair) -> Notice {
  Notice {
    ..was,
    welsh: Side { wording: agreed.welsh, version: 9 },
    english: Side { wording: agreed.english, version: 9 },
    agreement: Agreement {
      number: 2,
      pair: agreed,
      translator_id: "tes",
      opened: was.versions(),
      reconciliation: none,
    },
  }
}

fn entry_for(event: Event, changes: [Change] = []) -> Entry {
  Entry { event, user_id: "tes", at: Moment.epoch(), note: none, changes }
}

fn add_entry(edit current: State, entry_id: Str, event: Event = :edited) {
  current.history.put(("1", entry_id), private(entry_for(event)))
}

fn holding(saved: Notice) -> State {
  var sample = State {}
  sample.put_notice("1", saved)
  add_entry(edit sample, "a")
  sample
}

// Returns the name of the first rule that Tes breaks by making this edit, or "" if it's allowed.
fn broken_rule(before: State, role: Role, make_edit: fn(edit State)) -> Text {
  var after = copy before, tx = saved_state.fake_tx("tes", Moment.epoch(), role.rank())
  make_edit(edit after)
  saved_state.run_rules(before, after, edit tx)
  if tx.broken_rule is some(rule) { "{rule.text()}" } else { "" }
}

fn broken_with(entry: Entry, was: Notice, now: Notice, role: Role = :admin) -> Text {
  broken_rule(holding(was), role, current => {
    current.put_notice("1", now)
    current.history.put(("1", "b"), private(entry))
  })
}

fn broken_by(
  was: Notice,
  now: Notice,
  role: Role = :translator,
  event: Event = :confirmed,
) -> Text {
  entry = Entry {
    ..entry_for(event, changes_between(was, now)),
    note: now.agreement?.reconciliation,
  }

  broken_with(entry, was, now, role)
}

test "only an admin can set someone else's name" {
  expect broken_rule(State {}, :officer, current => current.names.put("tes", "Tes")) == ""
  expect broken_rule(State {}, :admin, current => current.names.put("ann", "Ann")) == ""
  expect broken_rule(State {}, :editor, current => current.names.put("ann", "Ann"))
    == "only an admin can set someone else's name"
}

test "only an admin invites, in their own name" {
  rule = "only an admin invites, in their own name"
  expect broken_rule(State {}, :admin, current => current.invited_by.put("gwen", "tes")) == ""
  expect broken_rule(State {}, :admin, current => current.invited_by.put("gwen", "ann")) == rule
  expect broken_rule(State {}, :editor, current => current.invited_by.put("gwen", "tes")) == rule
}

test "an invitation's sender is known for as long as it's waiting" {
  var before = State {}, tx = saved_state.fake_tx("tes", Moment.epoch(), Role.admin.rank())
  gwen = members.add_account(edit tx, "gwen@example.com", members.no_password(), database)
  before.invited_by.put(gwen.id, "tes")
  saved_state.run_rules(before, State {}, edit tx)
  expect tx.broken_rule?.text() == "an invitation's sender is known for as long as it's waiting"

  // This transaction has no such member.
  expect broken_rule(before, :admin, current => { current.invited_by.remove(gwen.id) }) == ""
}

test "a notice is never deleted, or put in another's name" {
  (was, rule) = (edited_in([]), "a notice is never deleted, or put in another's name")
  owens = Notice.drafted("owen", :welsh, words("Llun"))
  expect broken_rule(holding(was), :admin, current => current.notices.remove("1")) == rule
  expect broken_rule(holding(was), :admin, current => current.put_notice("2", owens)) == rule
  expect broken_by(was, Notice { ..was, author_id: "tes" }) == rule
}

test "any edit opens a job, which only a confirmation closes" {
  rule = "any edit opens a job, which only a confirmation closes"
  (agreed, unmarked) = (edited_in([]), Side { wording: words("quietly"), version: 9 })
  expect broken_by(agreed, edited_in([each(:welsh, :english)]), :officer, event: :edited) == ""
  expect broken_by(agreed, Notice { ..agreed, welsh: unmarked }) == rule
  expect broken_by(agreed, Notice { ..agreed, english: unmarked }) == rule
  undone = Side { wording: words("Llun"), version: 9 }
  expect broken_by(edited_in([:welsh]), Notice { ..agreed, welsh: undone }) == rule
}

test "every change of wording gets a new version" {
  var now = edited_in([:welsh, :english])
  edit side = if each(true, false) { now.welsh } else { now.english }
  if each(true, false) { side.wording = words("quietly") } else { side.version = 1 }
  expect broken_by(edited_in([:welsh, :english]), now)
    == "every change of wording gets a new version"
}

test "agreements and decisions are counted" {
  (was, rule) = (edited_in([:english]), "agreements and decisions are counted")
  var now = forced(was, pair("golygwyd", "edited"))
  if edit now.agreement is some(agreement) { agreement.number = each(0, 1) }
  expect broken_by(was, now) == rule
  expect broken_by(Notice { ..was, decision_count: 1 }, was) == rule
}

test "only a translator confirms, in their own name" {
  (was, rule) = (edited_in([:english]), "only a translator confirms, in their own name")
  var now = forced(was, pair("golygwyd", "edited"))
  expect broken_by(was, now, each(:translator, :admin)) == ""
  expect broken_by(was, now, each(:officer, :editor)) == rule
  if edit now.agreement is some(agreement) { agreement.translator_id = "mair" }
  expect broken_by(was, now) == rule
}

test "neither text has changed since the job was opened" {
  was = edited_in([:english])
  var now = forced(was, pair("golygwyd", "edited"))
  if edit now.agreement is some(agreement) {
    agreement.opened = each(Versions { welsh: 1, english: 1 }, Versions { welsh: 0, english: 2 })
  }

  expect broken_by(was, now) == "neither text has changed since the job was opened"
}

test "edits to both sides are reconciled" {
  was = edited_in([:welsh, :english])
  var now = forced(was, pair("edited", "edited"))
  expect broken_by(was, now) == "edits to both sides are reconciled"
  if edit now.agreement is some(agreement) { agreement.reconciliation = "Kept both." }
  expect broken_by(was, now, event: :reconciled) == ""
}

test "a translation doesn't change its source" {
  was = edited_in([each(:welsh, :english)])
  expect broken_by(was, forced(was, pair("new", "new")))
    == "a translation doesn't change its source"
}

test "wording that differs from the agreement has a job" {
  was = edited_in([:english])
  var now = forced(was, pair("golygwyd", "edited"))
  if edit now.agreement is some(agreement) {
    agreement.pair = each(pair("Llun", "edited"), pair("golygwyd", "Monday"))
  }

  expect broken_by(was, now) == "wording that differs from the agreement has a job"
}

test "the history is never rewritten, and has every change" {
  (before, rule) = (holding(edited_in([])), "the history is never rewritten")
  expect broken_rule(before, :admin, current => current.history.remove(("1", "a"))) == rule
  expect broken_rule(before, :admin, current => add_entry(edit current, "a", :drafted)) == rule
  expect broken_rule(before, :admin, current => current.put_notice("1", edited_in([:welsh])))
    == "every change to a notice is in its history"
}

test "the history says who acted on a notice, and when" {
  (was, rule) = (edited_in([]), "the history says who acted on a notice, and when")
  comment = entry_for(:commented)
  expect broken_with(comment, was, was) == ""
  expect broken_with(Entry { ..comment, user_id: "owen" }, was, was) == rule
  expect broken_with(Entry { ..comment, at: Moment.epoch() + 1s }, was, was) == rule
  expect broken_rule(State {}, :admin, current => add_entry(edit current, "a", :commented)) == rule
}

test "the history says what was done to a notice" {
  rule = "the history says what was done to a notice"
  (agreed, one_way, both) = (edited_in([]), edited_in([:english]), edited_in([:welsh, :english]))
  var reconciled = forced(both, pair("edited", "edited"))
  if edit reconciled.agreement is some(agreement) { agreement.reconciliation = "Kept both." }
  archived = Notice { ..agreed, is_archived: true }
  cases: [(Notice, Notice, List<Event>)] = [
    (agreed, one_way, [:drafted, :edited]),
    (agreed, edited_in([:welsh]), [:drafted, :edited]),
    (one_way, forced(one_way, pair("golygwyd", "edited")), [:confirmed]),
    (both, reconciled, [:reconciled]),
    (agreed, archived, [:archived]),
    (archived, agreed, [:restored]),
    (
      agreed,
      agreed,
      [
        :commented, :details_changed, :job_taken, :job_given_back, :schedule_cancelled,
        :down_time_changed, :missed,
      ],
    ),
  ]

  for (was, now, fitting) in cases {
    for event in Event.all.filter(it => it is not :published | :taken_down | :scheduled) {
      expect broken_by(was, now, :admin, event: event) == if fitting.has(event) { "" } else { rule }
    }
  }

  other_note = Entry { ..entry_for(:reconciled), note: each(none, some("Kept neither.")) }
  expect broken_with(other_note, both, reconciled) == rule
}

test "the history has the wording before and after" {
  (was, now) = (edited_in([]), edited_in([:welsh]))
  change = Change { language: :welsh, before: words("Llun"), after: words("edited"), version: 2 }
  expect broken_with(entry_for(:edited, [change]), was, now) == ""
  wrong: List<Change> = each([], [change, change], [Change { ..change, version: 1 }])
  expect broken_with(entry_for(:edited, wrong), was, now)
    == "the history has the wording before and after"
}

test "giving a job back can't wipe a deadline" {
  was = Notice { ..edited_in([:english]), details: needed(:roads, "2090-03-12"), taken_by: "tes" }
  given_back = Notice { ..was, taken_by: none }
  expect broken_by(was, given_back, event: :job_given_back) == ""
  wiped = Notice { ..given_back, details: Details { topic: :roads } }
  expect broken_by(was, wiped, event: :job_given_back) == "no other work changes a topic or a date"
}

test "only saving new ones or publishing changes a topic or a date" {
  rule = "no other work changes a topic or a date"
  dated = needed(:roads, "2090-03-12")
  details = each(
    Details { topic: :roads },
    Details { topic: :care },
    needed(:care, "2090-03-12"),
    needed(:roads, "2090-03-19"),
  )

  (agreed, one_way) = (edited_in([]), edited_in([:english]))
  cases: [(Notice, Notice, List<Event>)] = [
    (agreed, agreed, [:commented, :job_taken, :job_given_back]),
    (agreed, one_way, [:drafted, :edited]),
    (one_way, forced(one_way, pair("golygwyd", "edited")), [:confirmed]),
    (agreed, Notice { ..agreed, is_archived: true }, [:archived]),
  ]

  for (was, now, events) in cases {
    for event in events {
      before = Notice { ..was, details: dated }
      expect broken_by(before, Notice { ..now, details: dated }, :admin, event: event) == ""
      expect broken_by(before, Notice { ..now, details }, :admin, event: event) == rule
    }
  }

  for event in [Event.published, Event.taken_down] {
    var before = holding(Notice { ..agreed, details: dated })
    if event is :taken_down { put_up(edit before, pair("Llun", "Monday")) }
    broken = broken_rule(before, :editor, current => {
      current.published.remove("1")
      if event is :published { put_up(edit current, pair("Llun", "Monday")) }
      current.put_notice("1", Notice { ..agreed, details, decision_count: 1 })
      add_entry(edit current, "b", event)
    })

    is_met = event is :published and details == Details { topic: :roads }
    expect (broken == rule) == not is_met
  }
}

test "the history has the topic and the date before and after" {
  rule = "the history has the topic and the date before and after"
  (before, after) =
    (needed(:roads, "2090-03-12"), each(needed(:care, "2090-03-12"), Details { topic: :roads }))
  was = Notice { ..edited_in([]), details: before }
  now = Notice { ..was, details: after }
  entry = Entry { ..entry_for(:details_changed), details: DetailsChange { before, after } }
  expect broken_with(entry, was, now) == ""
  expect broken_with(entry, was, was) == rule
  wrong: [DetailsChange?] = [
    none,
    DetailsChange { before: after, after },
    DetailsChange { before, after: before },
  ]

  for details in wrong {
    expect broken_with(Entry { ..entry, details }, was, now) == rule
  }
}

fn put_up(edit current: State, up: Pair) {
  at = Moment.epoch()
  current.published.put("1", Publication { pair: up, topic: :council, first_at: at, at })
}

// Returns the first rule that's broken by an editor's decision which leaves `up` on the public
// page.
fn broken_by_decision(before: State, event: Event, up: Pair?, role: Role = :editor) -> Text {
  was = notice_in(private_rows.read_as(board), before.notices.get("1"))
  broken_rule(before, role, current => {
    if up is some(shown) { put_up(edit current, shown) } else { current.published.remove("1") }
    if before.notices.has("1") {
      current.put_notice("1", Notice { ..was, decision_count: was.decision_count + 1 })
      add_entry(edit current, "b", event)
    }
  })
}

fn with_monday_up() -> State {
  var sample = holding(edited_in([]))
  put_up(edit sample, pair("Llun", "Monday"))
  sample
}

test "only a pair that was confirmed together is published" {
  (monday, rule) = (pair("Llun", "Monday"), "only a pair that was confirmed together is published")
  (agreed, edited) = (holding(edited_in([])), holding(edited_in([each(:welsh, :english)])))
  expect broken_by_decision(agreed, :published, monday) == ""
  expect broken_by_decision(agreed, :published, pair("Llun", "Friday")) == rule
  expect broken_by_decision(edited, :published, monday) == rule
  expect broken_by_decision(State {}, :published, monday) == rule
}

test "only an editor changes the public page, and never by an edit" {
  before = with_monday_up()
  expect broken_by_decision(before, :taken_down, none) == ""
  expect broken_by_decision(before, :taken_down, none, role: each(:officer, :translator))
    == "only an editor changes the public page"
  broken = broken_rule(before, :editor, current => {
    current.put_notice("1", edited_in([:welsh]))
    current.published.remove("1")
  })

  expect broken == "no edit or confirmation changes the public page"
}

test "the public page changes only by a recorded decision" {
  broken = broken_rule(with_monday_up(), :editor, current => {
    current.published.remove("1")
    match each("silent", "not counted", "not recorded") {
      "not counted" => add_entry(edit current, "b", :taken_down)
      "not recorded" => current.put_notice("1", Notice { ..edited_in([]), decision_count: 1 })
      else => {}
    }
  })

  expect broken == "the public page changes only by a recorded decision"
}

test "the history says Publish or Take down just when it was" {
  rule = "the history says Publish or Take down just when it was"
  (down, up, monday) = (holding(edited_in([])), with_monday_up(), pair("Llun", "Monday"))
  for event in Event.all {
    expect (broken_by_decision(up, event, none) == rule) == (event is not :taken_down)
    expect (broken_by_decision(down, event, monday) == rule) == (event is not :published)
  }

  expect broken_by_decision(up, each(:published, :taken_down), monday) == rule
  expect broken_by_decision(down, each(:published, :taken_down), none) == rule
}

test "an archived notice stays as it is" {
  was = Notice { ..edited_in([:english]), is_archived: true }
  changed = each(
    Notice { ..edited_in([:english, :welsh]), is_archived: true },
    forced(was, pair("golygwyd", "edited")),
    Notice { ..was, details: Details { topic: :roads } },
    Notice { ..was, taken_by: "tes" },
  )

  now = Notice { ..changed, is_archived: each(true, false) }
  expect broken_by(was, now, :admin) == "an archived notice stays as it is"
}

test "only an editor archives or restores" {
  kept = edited_in([])
  archived = Notice { ..kept, is_archived: true }
  (was, now, event) = each((kept, archived, Event.archived), (archived, kept, Event.restored))
  expect broken_by(was, now, :editor, event: event) == ""
  expect broken_by(was, now, each(:officer, :translator), event: event)
    == "only an editor archives or restores"
}

test "an archived notice isn't on the public page" {
  rule = "an archived notice isn't on the public page"
  archived = Notice { ..edited_in([]), is_archived: true }
  expect broken_by_decision(holding(archived), :published, pair("Llun", "Monday")) == rule
  broken = broken_rule(with_monday_up(), :editor, current => {
    current.put_notice("1", archived)
    add_entry(edit current, "b", :archived)
  })

  expect broken == rule
}

test "only a translator changes the glossary" {
  term = Term { welsh: "ysgol", english: "school" }
  expect broken_rule(State {}, :translator, current => current.terms.put("1", term)) == ""
  expect broken_rule(State {}, each(:officer, :editor), current => current.terms.put("1", term))
    == "only a translator changes the glossary"
}

test "a new title is one line" {
  was = edited_in([])
  var now = copy was, in_text = copy was
  (language, text) = (each(Language.welsh, Language.english), each("a\u{b}b", "a\u{2029}"))
  now.revise(language, Wording { title: text, body: "a" })
  in_text.revise(language, words(text))
  expect broken_by(was, now, event: :edited) == "a new title is one line"
  expect broken_by(was, in_text, event: :edited) == ""
  expect broken_with(entry_for(:commented), now, now) == ""
}

test "nothing new looks blank" {
  (was, rule) = (edited_in([]), "nothing new looks blank")
  var now = copy was
  now.revise(
    each(:welsh, :english),
    each(words("\u{200b}"), Wording { title: "\u{ad}", body: "a" }),
  )
  expect broken_by(was, now, event: :edited) == rule
  expect broken_with(entry_for(:commented), now, now) == ""
  expect broken_with(Entry { ..entry_for(:commented), note: "\u{200b}" }, was, was) == rule
  for term in [Term { welsh: "\u{200b}", english: "a" }, Term { welsh: "a", english: "\u{200b}" }] {
    expect broken_rule(State {}, :translator, current => current.terms.put("1", term)) == rule
  }
}

// ## Times
// Each change is made at the epoch, so a time of 0m has just come.

fn set_by(editor_id: Str, from_now: Duration) -> Timer {
  Timer { at: Moment.epoch() + from_now, editor_id }
}

// A notice with these times, which may have Monday's pair on the public page.
data Timed { times: Times = Times {}, is_public: Bool = false, notice: Notice = edited_in([]) }

fn Timed.save_in(self, edit current: State, decision_count: Int) {
  current.put_notice("1", Notice { ..@notice, times: @times, decision_count })
  if @is_public { put_up(edit current, pair("Llun", "Monday")) } else { current.take_down("1") }
  current.keep_up_until("1", @times.down?.at)
}

// An entry that tells the truth about this change, and says that it's `timer`'s if there is one.
fn timed_entry(event: Event, was: Timed, now: Timed, timer: Timer? = none) -> Entry {
  Entry {
    ..entry_for(event, changes_between(was.notice, now.notice)),
    user_id: timer?.editor_id else "tes",
    due: timer?.at,
    details: history.details_between(was.notice.details, now.notice.details),
    times: history.times_between(was.times, now.times),
  }
}

fn broken_in_time(entry: Entry, was: Timed, now: Timed, role: Role = :editor) -> Text {
  var before = holding(was.notice)
  was.save_in(edit before, 0)
  broken_rule(before, role, current => {
    now.save_in(edit current, 1)
    current.history.put(("1", "b"), private(entry))
  })
}

fn broken_by_event(event: Event, was: Timed, now: Timed, role: Role = :editor) -> Text {
  broken_in_time(timed_entry(event, was, now), was, now, role: role)
}

fn broken_by_timer(event: Event, timer: Timer, was: Timed, now: Timed) -> Text {
  broken_in_time(timed_entry(event, was, now, timer: timer), was, now, role: :officer)
}

fn public_until(down: Timer?) -> Timed { Timed { times: Times { down }, is_public: true } }

test "only an editor sets a time to come down, in their own name and ahead" {
  rule = "only an editor sets a time, in their own name and ahead"
  was = public_until(each(none, some(set_by("elin", 2m))))
  expect broken_by_event(:down_time_changed, was, public_until(set_by("tes", 1m))) == ""
  wrong = public_until(each(set_by("elin", 1m), set_by("tes", 0m)))
  expect broken_by_event(:down_time_changed, was, wrong) == rule
}

test "without an editor, a notice comes down only once its time has come" {
  rule = "only an editor changes the public page"
  (due, ahead) = (set_by("elin", 0m), set_by("elin", 1ms))
  expect broken_by_timer(:taken_down, due, public_until(due), Timed {}) == ""
  expect broken_by_timer(:taken_down, ahead, public_until(ahead), Timed {}) == rule
  was = public_until(each(due, ahead))
  expect broken_by_event(:down_time_changed, was, public_until(none), role: :officer) == rule
}

test "a timed entry names the editor who set that time, and when it was due" {
  rule = "the history says who acted on a notice, and when"
  (due, ahead) = (set_by("elin", 0m), set_by("elin", 1m))
  wrong = each(set_by("tes", 0m), set_by("elin", -1m))
  expect broken_by_timer(:taken_down, wrong, public_until(due), Timed {}) == rule
  expect broken_by_timer(:commented, due, public_until(due), public_until(due)) == rule
  early = timed_entry(:taken_down, public_until(ahead), Timed {}, timer: ahead)
  expect broken_in_time(early, public_until(ahead), Timed {}) == rule
}

test "the history has the times before and after" {
  (was, now) = (public_until(set_by("tes", 1m)), public_until(set_by("tes", 2m)))
  times = each(
    none,
    some(TimesChange { before: now.times, after: now.times }),
    some(TimesChange { before: was.times, after: was.times }),
  )

  expect broken_in_time(Entry { ..entry_for(:down_time_changed), times }, was, now)
    == "the history has the times before and after"
}

test "a time to come down is the one that visitors' queries go by" {
  rule = "a notice's times fit it and the public page"
  was = public_until(set_by("tes", 1m))
  expect broken_by_event(:down_time_changed, Timed {}, Timed { times: was.times }) == rule

  var before = holding(was.notice)
  was.save_in(edit before, 0)
  broken = broken_rule(before, :editor, current => {
    was.save_in(edit current, 1)
    current.keep_up_until("1", each(none, some(Moment.epoch() + 2m)))
    add_entry(edit current, "b", :down_time_changed)
  })

  expect broken == rule
}

fn scheduled(up: Timer, down: Timer? = none) -> Timed { Timed { times: Times { up, down } } }

test "only an editor sets a time to go up, in their own name and ahead" {
  rule = "only an editor sets a time, in their own name and ahead"
  now = scheduled(set_by("tes", 1m))
  expect broken_by_event(:scheduled, Timed {}, now, role: each(:editor, :admin)) == ""
  expect broken_by_event(:scheduled, Timed {}, now, role: each(:officer, :translator)) == rule
  wrong = scheduled(each(set_by("elin", 1m), set_by("tes", 0m)))
  expect broken_by_event(:scheduled, Timed {}, wrong) == rule
}

test "without an editor, a notice goes up only between its two times, with its own topic" {
  rule = "only an editor changes the public page"
  (due, ahead, up) = (set_by("elin", 0m), set_by("elin", 1ms), public_until(none))
  expect broken_by_timer(:published, due, scheduled(due), up) == ""
  expect broken_by_timer(:published, ahead, scheduled(ahead), up) == rule
  expect broken_by_timer(:published, due, Timed {}, up) == rule
  expect broken_by_timer(:published, due, scheduled(due, down: ahead), up) == rule

  late = set_by("elin", -1m)
  expect broken_by_timer(:published, late, scheduled(late, down: due), public_until(due)) == rule
  expect broken_by_timer(:missed, late, scheduled(late, down: due), Timed {}) == ""

  notice = Notice { ..edited_in([]), details: Details { topic: :roads } }
  (was, now) = (Timed { ..scheduled(due), notice }, Timed { ..up, notice })
  expect broken_by_timer(:published, due, was, now) == rule
  expect broken_by_timer(:published, set_by("tes", 0m), scheduled(due), up)
    == "the history says who acted on a notice, and when"
}

test "a scheduled notice stays as its editor read it" {
  was = scheduled(set_by("elin", 1m))
  (event, notice) = each(
    (Event.edited, edited_in([:welsh])),
    (Event.details_changed, Notice { ..was.notice, details: Details { topic: :roads } }),
    (Event.details_changed, Notice { ..was.notice, details: needed(:council, "2090-03-12") }),
  )

  expect broken_by_event(event, was, Timed { notice }, role: :officer) == ""
  expect broken_by_event(event, was, Timed { ..was, notice }, role: :officer)
    == "a scheduled notice stays as its editor read it"
}

test "a notice's times change only as the event in its history allows" {
  rule = "no other work changes a notice's times"
  was = scheduled(set_by("elin", 1m), down: set_by("elin", 2m))
  now = each(Timed {}, scheduled(set_by("elin", 1m)))
  expect broken_by_event(each(:commented, :job_taken, :job_given_back, :scheduled), was, now)
    == rule
  expect broken_by_event(:down_time_changed, was, Timed {}) == rule
  expect broken_by_event(each(:schedule_cancelled, :missed), was, was) == rule
}

test "a schedule has no job, and comes before the time to come down" {
  rule = "a notice's times fit it and the public page"
  up = set_by("tes", 2m)
  expect broken_by_event(:scheduled, Timed {}, scheduled(up, down: set_by("tes", 3m))) == ""
  too_soon = scheduled(up, down: set_by("tes", each(1m, 2m)))
  expect broken_by_event(:scheduled, Timed {}, too_soon) == rule
  notice = edited_in([each(:welsh, :english)])
  expect broken_by_event(:scheduled, Timed { notice }, Timed { ..scheduled(up), notice }) == rule
}

test "a decision is an editor's, made then or beforehand" {
  (due, ahead) = (set_by("elin", 0m), set_by("elin", 1m))
  (event, was, now) = each(
    (Event.published, scheduled(due), public_until(none)),
    (Event.taken_down, public_until(due), Timed {}),
    (Event.schedule_cancelled, scheduled(ahead), Timed {}),
    (Event.missed, scheduled(ahead), Timed {}),
    (Event.down_time_changed, scheduled(ahead, down: set_by("elin", 2m)), scheduled(ahead)),
  )

  expect broken_by_event(event, was, now) == ""
  expect broken_by_event(event, was, now, role: each(:officer, :translator))
    == "a decision is an editor's, made then or beforehand"
}

// ## Copies

const copy_rule = "a copy is new, with its original's texts and job"

// Returns the first rule that an officer breaks by saving `now` as a new notice, beside `original`.
fn broken_by_copy(original: Notice, now: Notice, event: Event = :copied) -> Text {
  broken_rule(holding(original), :officer, current => {
    current.put_notice("2", now)
    entry = entry_for(event, changes_between(Notice { author_id: "" }, now))
    current.history.put(("2", "a"), private(entry))
  })
}

test "a copy can't shed its original's job, or have other words" {
  original = edited_in(each([Language.welsh], [Language.english], Language.all))
  fair = Notice.copied("tes", "1", original)
  expect broken_by_copy(original, fair) == ""
  wrong = each(
    forced(fair, pair("edited", "edited")),
    Notice.copied("tes", "1", edited_in([])),
    Notice { ..fair, agreement: none },
    Notice { ..fair, welsh: Side { ..fair.welsh, wording: words("other") } },
    Notice { ..fair, english: Side { ..fair.english, is_edited: not fair.english.is_edited } },
  )

  expect broken_by_copy(original, wrong) == copy_rule
}

test "a copy has its original's topic, and not its date, times, marks or author" {
  original = Notice {
    ..edited_in([]),
    details: needed(:roads, "2090-03-12"),
    times: Times { up: set_by("elin", 1m) },
    is_cancelled: true,
  }

  fair = Notice.copied("tes", "1", original)
  expect broken_by_copy(original, fair) == ""
  wrong = each(
    Notice { ..fair, details: Details {} },
    Notice { ..fair, details: original.details },
    Notice { ..fair, times: original.times },
    Notice { ..fair, is_cancelled: true },
    Notice { ..fair, is_ended: true },
    Notice { ..fair, is_archived: true },
    Notice { ..fair, taken_by: "tes" },
    Notice { author_id: "tes", copied_from: "3" },
  )

  expect broken_by_copy(original, wrong) == copy_rule
  expect broken_by_copy(original, Notice { ..fair, author_id: "owen" })
    == "a notice is never deleted, or put in another's name"
}

test "a notice can't become a copy, stop being one, or change its original" {
  (from, to) = each((none, some("1")), (some("1"), none), (some("2"), some("1")))
  was = Notice { ..edited_in([]), copied_from: from.map(it => Text(it)) }
  expect broken_by(was, Notice { ..was, copied_from: to.map(it => Text(it)) }) == copy_rule
}

test "a copy's first entry says that it was copied, and a copy is then held to every rule" {
  fair = Notice.copied("tes", "1", edited_in([]))
  expect broken_by_copy(edited_in([]), fair, event: each(:drafted, :confirmed, :commented))
    == "the history says what was done to a notice"
  expect broken_by(fair, Notice { ..fair, welsh: Side { wording: words("quietly"), version: 9 } })
    == "any edit opens a job, which only a confirmation closes"
}
