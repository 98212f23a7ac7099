// Runs generated work through the real server, often from a screen that's out of date, and compares
// what the staff and visitors then see with a plain model of NOTES.md.
import calls { Edit, Seen }
import time
import zone { LocalTime }
import server/scenarios { TestClient, anonymous, kill, start, wait }
import ../share/topics { Topic }
import ../share/wording { Language, Pair, Texts, Wording }
import ./detail { Detail }
import ./drafting { Original }
import ./helpers/accounts { editor, officer, translator }
import ./helpers/notices { english, pair, published, schedule, uk, utc, welsh }
import ./history { Event }
import ./main { play }
import ./notice { Confirmation, Details }

// Few wordings, so that edits often repeat and undo each other.
table Day | in_welsh: Str | in_english: Str {
  monday  | "Llun"        | "Monday"
  friday  | "Gwener"      | "Friday"
}

fn Day.wording(self, language: Language) -> Wording {
  if language is :welsh { welsh(@in_welsh) } else { english(@in_english) }
}

type Work =
  | revise(Language, Day)
  | change_topic
  | change_date
  | confirm(Day)
  | publish
  | take_down
  | archive
  | restore
  | comment
  | publish_until(Hours)
  | schedule(up: Hours, down: Hours?)
  | cancel_schedule
  | set_down_time(Hours?)

// From the start of this hour, so a time of 0 has passed.
type Hours = Int where 0 <= it <= 3

// Each piece of work is done from the screen that was last opened. So is a copy, after which the
// run goes on with either that or the original.
type Step =
  | work(Work)
  | open_and_work(Work)
  | restart
  | wait_an_hour
  | switch_off(Hours)
  | make_copy(is_opened_first: Bool, follows_the_copy: Bool)

type Steps = List<Step> where it.size <= 30

// It has no versions or counts, and just remembers what has happened since the screen was opened.
data Model {
  texts: Pair,
  details: Details = Details { topic: :waste },
  details_changes: List<(Details, Details)> = [],
  edited: List<Language> = [],
  up: (Pair, Topic)?,
  is_archived: Bool = false,
  events: List<Event> = [:drafted, :confirmed, :published],
  is_reworded_since: Bool = false,
  is_decided_since: Bool = false,
  hour: Int = 0,  // since the scene began
  goes_up: Int? = none,
  comes_down: Int? = none,
  is_cancelled: Bool = false,
  is_ended: Bool = false,
}

// Returns whether the work is accepted.
fn Model.apply(edit self, work: Work, screen: Detail) -> Bool {
  is_current = not @is_reworded_since and not @is_decided_since and screen.details == @details
  match work {
    :revise(language, day) => {
      if @is_archived or screen.texts.wording(language) != @texts.wording(language) { return false }
      if day.wording(language) == @texts.wording(language) { return true }
      if language is :welsh { @texts.welsh = day.wording(:welsh) }
      if language is :english { @texts.english = day.wording(:english) }
      @edited.push(language)
      @is_reworded_since = true
      @is_ended = false
      @cancel_with_mark()
      @events.push(:edited)
    }
    :change_topic | :change_date => {
      if @is_archived or screen.details != @details { return false }
      @set_details(typed_details(screen, work))
      if work is :change_topic { @is_ended = false }
      @cancel_with_mark()
      @events.push(:details_changed)
    }
    :confirm(day) => {
      if @is_archived or @is_reworded_since or @edited.is_empty() { return false }
      @is_reworded_since = typed_pair(screen, day) != @texts
      @texts = typed_pair(screen, day)
      @events.push(if Set.of(@edited).size == 2 { :reconciled } else { :confirmed })
      @edited.clear()
    }
    :publish => {
      if not is_current or not @can_publish() { return false }
      @publish()
    }
    :publish_until(down) => {
      if not is_current or not @can_publish() or down == 0 { return false }
      @comes_down = @hour + down
      @publish()
    }
    :schedule(up, down) => {
      if not is_current or not @can_publish() or up == 0 { return false }
      if down is some(hours) and hours <= up { return false }
      (goes_up, comes_down) = (some(@hour + up), down.map(it => @hour + it))
      if (goes_up, comes_down) == (@goes_up, @comes_down) { return true }
      @events.push(if goes_up == @goes_up { :down_time_changed } else { :scheduled })
      (@goes_up, @comes_down, @is_cancelled) = (goes_up, comes_down, false)
    }
    :cancel_schedule => {
      if not is_current or @goes_up is none { return false }
      @goes_up = none
      @events.push(:schedule_cancelled)
    }
    :set_down_time(down) => {
      if not is_current or (@up is none and @goes_up is none) { return false }
      comes_down = down.map(it => @hour + it)
      if comes_down is some(at) and at <= (@goes_up else @hour) { return false }
      if comes_down == @comes_down { return true }
      @comes_down = comes_down
      @events.push(:down_time_changed)
    }
    :take_down => {
      if not is_current or @up is none { return false }
      (@up, @goes_up) = (none, none)
      @events.push(:taken_down)
    }
    :archive | :restore => {
      if not is_current or @up is not none or @is_archived == (work is :archive) { return false }
      (@is_archived, @goes_up, @is_cancelled) = (work is :archive, none, false)
      @events.push(if @is_archived { :archived } else { :restored })
    }
    :comment => @events.push(:commented)
  }

  if work is not :revise(_, _) | :change_topic | :change_date | :comment {
    @is_decided_since = true
  }

  if @up is none and @goes_up is none { @comes_down = none }
  true
}

// Returns none if Copy is refused.
fn Model.copied(self, screen: Detail) -> Model? {
  if @is_reworded_since or screen.details.topic != @details.topic { return none }
  Model {
    texts: @texts,
    details: Details { topic: @details.topic },
    edited: @edited,
    up: none,
    events: [:copied],
    hour: @hour,
  }
}

fn Model.is_all_public(self) -> Bool {
  @edited.is_empty() and @up == some((@texts, @details.topic))
}

fn Model.can_publish(self) -> Bool {
  not @is_archived and @edited.is_empty() and not @is_all_public()
}

fn Model.publish(edit self) {
  @up = (@texts, @details.topic)
  @set_details(Details { topic: @details.topic })
  (@goes_up, @is_cancelled, @is_ended) = (none, false, false)
  @events.push(:published)
}

fn Model.cancel_with_mark(edit self) {
  if @goes_up is none { return }
  (@goes_up, @is_cancelled, @is_ended, @is_decided_since) = (none, true, false, true)
}

// The server sees none of the time in between.
fn Model.skip(edit self, hours: Int) {
  @hour += hours
  if @comes_down is some(at) and at <= @hour {
    @events.push(if @up is none { :missed } else { :taken_down })
    @is_ended = @is_all_public()
    @cancel_with_mark()
    (@up, @comes_down, @is_decided_since) = (none, none, true)
  } else if @goes_up is some(at) and at <= @hour {
    @publish()
    @is_decided_since = true
  }
}

fn moment_of(hour: Int) -> Moment { utc("03-01T09:00:00") + 1h * hour }

fn typed_time(hour: Int) -> LocalTime { uk("03-01T09:00").plus(1h * hour) else panic("too late") }

fn Model.set_details(edit self, details: Details) {
  if details != @details { @details_changes.push((@details, details)) }
  @details = details
}

// The topic swaps between two, and the date is set, moved and removed in turn.
fn typed_details(screen: Detail, work: Work) -> Details {
  was = screen.details
  if work is :change_topic {
    return Details { ..was, topic: if was.topic is :waste { :roads } else { :waste } }
  }

  needed_by = match was.needed_by?.day {
    none => time.Date.parse("2090-03-12")
    some(12) => time.Date.parse("2090-03-19")
    else => none
  }

  Details { ..was, needed_by }
}

// The translator writes `day` in whichever languages the screen's job lets them.
fn typed_pair(screen: Detail, day: Day) -> Pair {
  typed = Language.all.map(language => {
    is_source = screen.job == some(:translate(language.other()))
    shown = screen.texts.wording(language) else panic("both have been written")
    if is_source { shown } else { day.wording(language) }
  })

  Pair { welsh: typed[0], english: typed[1] }
}

data Staff { owen: TestClient, tesni: TestClient, elin: TestClient }

fn Staff.status_of(self, work: Work, screen: Detail, hour: Int) -> Int {
  (id, seen) = (screen.id, Seen.of(screen.decision))
  reply = match work {
    :revise(language, day) => {
      change = Edit.of(screen.texts.wording(language), some(day.wording(language)))
      @elin.post_call(Server.drafting.revise(id, language, change))
    }
    :change_topic | :change_date => {
      change = Edit.of(screen.details, typed_details(screen, work))
      @elin.post_call(Server.drafting.set_details(id, change))
    }
    :confirm(day) => {
      typed = typed_pair(screen, day)
      sent = Confirmation { opened: screen.versions, pair: typed, reconciliation: "Both." }
      @tesni.post_call(Server.translating.confirm(id, sent))
    }
    :publish => @elin.post_call(Server.publishing.publish(seen))
    :take_down => @elin.post_call(Server.publishing.take_down(seen))
    :archive => @elin.post_call(Server.publishing.archive(seen))
    :restore => @elin.post_call(Server.publishing.restore(seen))
    :comment => @owen.post_call(Server.drafting.comment(id, "Noted."))
    :publish_until(down) =>
      @elin.post_call(Server.publishing.publish(seen, down: typed_time(hour + down)))
    :schedule(up, down) => @elin.post_call(
      Server.publishing.schedule(seen, typed_time(hour + up), down.map(it => typed_time(hour + it)))
    )
    :cancel_schedule => @elin.post_call(Server.publishing.cancel_schedule(seen))
    :set_down_time(down) =>
      @elin.post_call(Server.publishing.set_down_time(seen, down.map(it => typed_time(hour + it))))
  }

  reply.status()
}

fn Staff.expect_as(self, model: Model, id: Str, bystander: Str) {
  shown = @owen.send(Server.detail.get(id))
  expect shown.texts == Texts { welsh: model.texts.welsh, english: model.texts.english }
  expect shown.history.items.map(it => it.event).reversed() == model.events
  expect shown.details == model.details
  expect shown.history.items.filter_map(it => it.details.map(d => (d.before, d.after))).reversed()
    == model.details_changes
  expect shown.stage == match (model.edited.has(:welsh), model.edited.has(:english)) {
    _ if model.is_archived => :archived
    (true, true) => :reconcile
    (true, false) => :into_english
    (false, true) => :into_welsh
    _ if model.is_all_public() => :published
    _ if model.goes_up is not none => :scheduled
    _ => if model.is_ended { :ended } else { :ready }
  }

  expect shown.times.up?.at == model.goes_up.map(moment_of)
  expect shown.times.down?.at == model.comes_down.map(moment_of)
  expect shown.is_cancelled == model.is_cancelled

  listed = anonymous().send(Server.noticeboard.list("", none, 1)).notices
  expect listed.first_where(it => it.id == id).map(it => (it.pair, it.topic)) == model.up
  expect listed.first_where(it => it.id == bystander)?.pair == pair("Llun", "Monday")
}

fn compare_with_model(steps: [Step]) {
  staff = Staff { owen: officer(), tesni: translator(), elin: editor() }
  ids = List.filled_by(2, _ => published(staff.owen, staff.tesni, staff.elin))
  (bystander, monday) = (ids[1], pair("Llun", "Monday"))
  var id = ids[0], model = Model { texts: monday, up: (monday, :waste) }
  var screen = staff.owen.send(Server.detail.get(id))

  // The copies and originals that the run has left, which only their own times may change.
  var left = Map<Text, Model>()
  for step in steps {
    if step is :open_and_work(_) | :make_copy(true, _) {
      screen = staff.owen.send(Server.detail.get(id))
      (model.is_reworded_since, model.is_decided_since) = (false, false)
    }

    match step {
      :work(work) | :open_and_work(work) => {
        status = staff.status_of(work, screen, model.hour)
        if model.apply(work, screen) { expect status == 200 } else { expect 400 <= status < 500 }
      }
      :make_copy(_, follows_the_copy) => {
        seen = Seen.of(Original { id, versions: screen.versions, topic: screen.details.topic })
        reply = staff.owen.post_call(Server.drafting.make_copy(seen))
        match model.copied(screen) {
          none => expect reply.status() == 400 and reply.contains("changed_elsewhere")
          some(new) if follows_the_copy => {
            left[id] = model
            (id, model) = (reply.text_at(""), new)
            screen = staff.owen.send(Server.detail.get(id))
          }
          some(new) => left[reply.text_at("")] = new
        }
      }
      :restart => {
        kill()
        start([])
      }
      :wait_an_hour => {
        wait(1h, jumps: 2)
        model.skip(1)
        for _, edit other in left { other.skip(1) }
      }
      :switch_off(hours) => {
        kill()
        wait(1h * hours, jumps: 1)
        start([])
        wait(2s)
        model.skip(hours)
        for _, edit other in left { other.skip(hours) }
      }
    }

    staff.expect_as(model, id, bystander)
  }

  for other_id, other in left { staff.expect_as(other, other_id, bystander) }
}

test "any run of work matches a plain model" (steps: Steps) with scenarios {
  set_time_limit(2m)
  play(() => compare_with_model(steps))
}

// Generated runs seldom get far, so this tries each kind of work at each point of a long one.
test "any work, at any point in a notice's life, matches a plain model" with scenarios {
  set_time_limit(2m)
  life: List<Work> = [
    :revise(:english, :friday),
    :change_date,
    :confirm(:friday),
    :publish,
    :revise(:welsh, :monday),
    :revise(:english, :monday),
    :take_down,
    :archive,
    :restore,
    :confirm(:monday),
    :change_topic,
  ]

  (done, late) = (each(1..=life.size), life[each(0..life.size)])
  steps = life[..done].map(work => Step.open_and_work(work)) + [:work(late), :open_and_work(late)]
  play(() => compare_with_model(steps))
}

test "any work, at any point in the life of a notice with set times, matches a plain model"
    with scenarios {
  set_time_limit(4m)
  life: List<Step> = [
    :open_and_work(:set_down_time(3)),
    :open_and_work(:change_topic),
    :open_and_work(:schedule(1, 2)),
    :wait_an_hour,
    :wait_an_hour,
    :open_and_work(:schedule(1, 2)),
    :open_and_work(:change_date),
    :open_and_work(:publish_until(2)),
  ]

  works: List<Work> = [
    :revise(:english, :friday),
    :change_topic,
    :change_date,
    :publish,
    :take_down,
    :archive,
    :cancel_schedule,
    :schedule(2, none),
    :set_down_time(1),
    :set_down_time(none),
  ]

  (done, late) = (each(1..=life.size), works[each(0..works.size)])
  then: List<Step> = [
    :work(late),
    :open_and_work(late),
    :switch_off(each(1, 3)),
    :open_and_work(:restore),
  ]
  play(() => compare_with_model(life[..done] + then))
}

test "a copy made at any point in a notice's life, and the rest of either's, match a plain model"
    with scenarios {
  set_time_limit(4m)
  life: List<Step> = [
    :open_and_work(:set_down_time(1)),
    :wait_an_hour,
    :open_and_work(:archive),
    :open_and_work(:restore),
    :open_and_work(:schedule(1, 2)),
    :open_and_work(:change_date),
    :open_and_work(:change_topic),
    :open_and_work(:revise(:english, :friday)),
    :open_and_work(:revise(:welsh, :friday)),
    :open_and_work(:confirm(:monday)),
    :open_and_work(:publish),
  ]

  done = each(0..=life.size)
  copies: List<Step> = [:make_copy(false, false), :make_copy(true, each(true, false))]
  play(() => compare_with_model(life[..done] + copies + life[done..]))
}
