// Runs generated work through the real server, often from a screen that's out of date, and compares
// what the staff and visitors then see with a plain model of NOTES.md.
import calls { Edit, Seen }
import time
import server/scenarios { TestClient, anonymous, kill, start }
import ../share/topics { Topic }
import ../share/wording { Language, Pair, Texts, Wording }
import ./detail { Detail }
import ./helpers { editor, english, officer, pair, published, translator, welsh }
import ./history { Event }
import ./main { play }
import ./notice { Confirmation, Details }

// Few wordings, so that edits often repeat and undo each other.
table Day | in_welsh: Str | in_english: Str {
  monday  | "Llun"        | "Monday"
  friday  | "Gwener"      | "Friday"
}

fn Day.wording(self, language: Language) -> Wording {
  if language is :welsh { welsh(@in_welsh) } else { english(@in_english) }
}

type Work =
  | revise(Language, Day)
  | change_topic
  | change_date
  | confirm(Day)
  | publish
  | take_down
  | archive
  | restore
  | comment

// Each piece of work is done from the screen that was last opened.
type Step = work(Work) | open_and_work(Work) | restart
type Steps = List<Step> where it.size <= 30

// It has no versions or counts, and just remembers what has happened since the screen was opened.
data Model {
  texts: Pair,
  details: Details = Details { topic: :waste },
  details_changes: List<(Details, Details)> = [],
  edited: List<Language> = [],
  up: (Pair, Topic)?,
  is_archived: Bool = false,
  events: List<Event> = [:drafted, :confirmed, :published],
  is_reworded_since: Bool = false,
  is_decided_since: Bool = false,
}

// Returns whether the work is accepted.
fn Model.apply(edit self, work: Work, screen: Detail) -> Bool {
  is_current = not @is_reworded_since and not @is_decided_since and screen.details == @details
  match work {
    :revise(language, day) => {
      if @is_archived or screen.texts.wording(language) != @texts.wording(language) { return false }
      if day.wording(language) == @texts.wording(language) { return true }
      if language is :welsh { @texts.welsh = day.wording(:welsh) }
      if language is :english { @texts.english = day.wording(:english) }
      @edited.push(language)
      @is_reworded_since = true
      @events.push(:edited)
    }
    :change_topic | :change_date => {
      if @is_archived or screen.details != @details { return false }
      @set_details(typed_details(screen, work))
      @events.push(:details_changed)
    }
    :confirm(day) => {
      if @is_archived or @is_reworded_since or @edited.is_empty() { return false }
      @is_reworded_since = typed_pair(screen, day) != @texts
      @texts = typed_pair(screen, day)
      @events.push(if Set.of(@edited).size == 2 { :reconciled } else { :confirmed })
      @edited.clear()
    }
    :publish => {
      if not is_current or @is_archived or not @edited.is_empty() { return false }
      if @up == some((@texts, @details.topic)) { return false }
      @up = (@texts, @details.topic)
      @set_details(Details { topic: @details.topic })
      @events.push(:published)
    }
    :take_down => {
      if not is_current or @up is none { return false }
      @up = none
      @events.push(:taken_down)
    }
    :archive | :restore => {
      if not is_current or @up is not none or @is_archived == (work is :archive) { return false }
      @is_archived = work is :archive
      @events.push(if @is_archived { :archived } else { :restored })
    }
    :comment => @events.push(:commented)
  }

  if work is not :revise(_, _) | :change_topic | :change_date | :comment {
    @is_decided_since = true
  }

  true
}

fn Model.set_details(edit self, details: Details) {
  if details != @details { @details_changes.push((@details, details)) }
  @details = details
}

// The topic swaps between two, and the date is set, moved and removed in turn.
fn typed_details(screen: Detail, work: Work) -> Details {
  was = screen.details
  if work is :change_topic {
    return Details { ..was, topic: if was.topic is :waste { :roads } else { :waste } }
  }

  needed_by = match was.needed_by?.day {
    none => time.Date.parse("2090-03-12")
    some(12) => time.Date.parse("2090-03-19")
    else => none
  }

  Details { ..was, needed_by }
}

// The translator writes `day` in whichever languages the screen's job lets them.
fn typed_pair(screen: Detail, day: Day) -> Pair {
  typed = Language.all.map(language => {
    is_source = screen.job == some(:translate(language.other()))
    shown = screen.texts.wording(language) else panic("both have been written")
    if is_source { shown } else { day.wording(language) }
  })

  Pair { welsh: typed[0], english: typed[1] }
}

data Staff { owen: TestClient, tesni: TestClient, elin: TestClient }

fn Staff.status_of(self, work: Work, screen: Detail) -> Int {
  (id, seen) = (screen.id, Seen.of(screen.decision))
  reply = match work {
    :revise(language, day) => {
      change = Edit.of(screen.texts.wording(language), some(day.wording(language)))
      @elin.post_call(Server.drafting.revise(id, language, change))
    }
    :change_topic | :change_date => {
      change = Edit.of(screen.details, typed_details(screen, work))
      @elin.post_call(Server.drafting.set_details(id, change))
    }
    :confirm(day) => {
      typed = typed_pair(screen, day)
      sent = Confirmation { opened: screen.versions, pair: typed, reconciliation: "Both." }
      @tesni.post_call(Server.translating.confirm(id, sent))
    }
    :publish => @elin.post_call(Server.publishing.publish(seen))
    :take_down => @elin.post_call(Server.publishing.take_down(seen))
    :archive => @elin.post_call(Server.publishing.archive(seen))
    :restore => @elin.post_call(Server.publishing.restore(seen))
    :comment => @owen.post_call(Server.drafting.comment(id, "Noted."))
  }

  reply.status()
}

fn compare_with_model(steps: [Step]) {
  staff = Staff { owen: officer(), tesni: translator(), elin: editor() }
  ids = List.filled_by(2, _ => published(staff.owen, staff.tesni, staff.elin))
  (id, bystander, monday) = (ids[0], ids[1], pair("Llun", "Monday"))
  var model = Model { texts: monday, up: (monday, :waste) }
  var screen = staff.owen.send(Server.detail.get(id))
  for step in steps {
    if step is :open_and_work(_) {
      screen = staff.owen.send(Server.detail.get(id))
      (model.is_reworded_since, model.is_decided_since) = (false, false)
    }

    match step {
      :work(work) | :open_and_work(work) => {
        status = staff.status_of(work, screen)
        if model.apply(work, screen) { expect status == 200 } else { expect 400 <= status < 500 }
      }
      :restart => {
        kill()
        start([])
      }
    }

    shown = staff.owen.send(Server.detail.get(id))
    expect shown.texts == Texts { welsh: model.texts.welsh, english: model.texts.english }
    expect shown.history.items.map(it => it.event).reversed() == model.events
    expect shown.details == model.details
    expect shown.history.items.filter_map(it => it.details.map(d => (d.before, d.after))).reversed()
      == model.details_changes
    expect shown.stage == match (model.edited.has(:welsh), model.edited.has(:english)) {
      _ if model.is_archived => :archived
      (true, true) => :reconcile
      (true, false) => :into_english
      (false, true) => :into_welsh
      _ => if model.up == some((model.texts, model.details.topic)) { :published } else { :ready }
    }

    listed = anonymous().send(Server.noticeboard.list("", none, 1)).notices
    expect listed.first_where(it => it.id == id).map(it => (it.pair, it.topic)) == model.up
    expect listed.first_where(it => it.id == bystander)?.pair == monday
  }
}

test "any run of work matches a plain model" (steps: Steps) with scenarios {
  set_time_limit(2m)
  play(() => compare_with_model(steps))
}

// Generated runs seldom get far, so this tries each kind of work at each point of a long one.
test "any work, at any point in a notice's life, matches that model" with scenarios {
  set_time_limit(2m)
  life: List<Work> = [
    :revise(:english, :friday),
    :change_date,
    :confirm(:friday),
    :publish,
    :revise(:welsh, :monday),
    :revise(:english, :monday),
    :take_down,
    :archive,
    :restore,
    :confirm(:monday),
    :change_topic,
  ]

  (done, late) = (each(1..=life.size), life[each(0..life.size)])
  steps = life[..done].map(work => Step.open_and_work(work)) + [:work(late), :open_and_work(late)]
  play(() => compare_with_model(steps))
}
