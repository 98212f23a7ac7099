// A notice about the bins at each of its stages, and the requests that move any notice on.
import calls { Edit, ExportCall, Seen }
import time
import zone { LocalTime }
import server/scenarios { TestClient, anonymous, checkpoint, wait }
import ../../share/topics { Topic }
import ../../share/typed_text { Note }
import ../../share/wording { Language, Pair, Versions, Wording }
import ../detail
import ../drafting { NewNotice, Original }
import ../notice { Confirmation, Details }
import ../noticeboard { PublicNotice }
import ../publishing { Decision }
import ../translating

pub fn english(day: Str) -> Wording { Wording { title: "Bins", body: "Bins go out on {day}." } }

pub fn welsh(day: Str) -> Wording {
  Wording { title: "Biniau", body: "Biniau allan ddydd {day}." }
}

pub fn pair(welsh_day: Str, english_day: Str) -> Pair {
  Pair { welsh: welsh(welsh_day), english: english(english_day) }
}

pub fn confirmation(
  welsh_version: Int,
  english_version: Int,
  agreed: Pair,
  note: Note? = none,
) -> Confirmation {
  opened = Versions { welsh: welsh_version, english: english_version }
  Confirmation { opened, pair: agreed, reconciliation: note }
}

// A topic and a "needed by" date, as in "2027-03-22".
pub fn needed(topic: Topic, day: Str) -> Details {
  Details { topic, needed_by: time.Date.parse(day) else panic("not a date") }
}

pub fn drafting_in(language: Language, wording: Wording, details: Details) -> ExportCall<Text> {
  Server.drafting.draft(NewNotice { language, wording, details })
}

// Drafts "Bins go out on Monday." in English, and returns its id.
pub fn drafted(author: TestClient) -> Text {
  author.send(drafting_in(:english, english("Monday"), Details { topic: :waste }))
}

// Drafts the English of `both`, confirms its Welsh, and returns its id. Each is then at version 1.
pub fn agreed(
  author: TestClient,
  by_translator: TestClient,
  both: Pair = pair("Llun", "Monday"),
  topic: Topic = :waste,
) -> Text {
  id = author.send(drafting_in(:english, both.english, Details { topic }))
  by_translator.send(Server.translating.confirm(id, confirmation(0, 1, both)))
  id
}

// Puts Monday's pair on the public page, and returns its id.
pub fn published(author: TestClient, by_translator: TestClient, by_editor: TestClient) -> Text {
  id = agreed(author, by_translator)
  by_editor.send(Server.publishing.publish(decision(by_editor, id)))
  id
}

// The notice as this person sees it now.
pub fn decision(person: TestClient, id: Str) -> Seen<Decision> {
  Seen.of(person.send(Server.detail.get(id)).decision)
}

// The notice as this person would copy it now.
pub fn original(person: TestClient, id: Str) -> Seen<Original> {
  shown = person.send(Server.detail.get(id))
  Seen.of(Original { id, versions: shown.versions, topic: shown.details.topic })
}

// Returns the copy's id.
pub fn copied(person: TestClient, id: Str) -> Text {
  person.send(Server.drafting.make_copy(original(person, id)))
}

pub fn change_day(person: TestClient, id: Str, language: Language, from: Str, to: Str) {
  change: Edit<Wording?> = match language {
    :welsh => Edit.of(some(welsh(from)), some(welsh(to)))
    :english => Edit.of(some(english(from)), some(english(to)))
  }

  _ = person.send(Server.drafting.revise(id, language, change))
}

// Edits the text of any notice, where `change_day` edits the one about the bins.
pub fn reword(person: TestClient, id: Str, language: Language, from: Str, to: Str) {
  was = person.send(Server.detail.get(id)).texts.wording(language) else panic("not written")
  now = Wording { ..was, body: was.body.replace(from, to) }
  _ = person.send(Server.drafting.revise(id, language, Edit.of(some(was), some(now))))
}

// Closes a job into Welsh, having made this change to the Welsh.
pub fn confirm_with(translator: TestClient, id: Str, from: Str, to: Str) {
  shown = translator.send(Server.detail.get(id))
  (some(was), some(source)) = (shown.texts.welsh, shown.texts.english) else panic("not written")
  both = Pair { welsh: Wording { ..was, body: was.body.replace(from, to) }, english: source }
  translator.send(Server.translating.confirm(id, Confirmation {
    opened: shown.versions,
    pair: both,
  }))
}

pub fn change_details(person: TestClient, id: Str, to: Details) {
  was = person.send(Server.detail.get(id)).details
  _ = person.send(Server.drafting.set_details(id, Edit.of(was, to)))
}

// What a visitor gets at the notice's own address, which the list has to agree with.
pub fn seen_by_visitors(id: Str) -> PublicNotice? {
  found = some(anonymous().send(Server.noticeboard.get(id))) catch e {
    expect e.kind is :not_found
    none
  }

  listed = anonymous().send(Server.noticeboard.list("", none, 1))
  expect listed.notices.first_where(it => it.id == id) == found
  expect listed.total == listed.notices.size
  found
}

// A minute of 2027 on the UK's clocks, as in "03-22T09:00".
pub fn uk(typed: Str) -> LocalTime { LocalTime.read("2027-{typed}") else panic("not a time") }

// A second of 2027 in UTC, as in "03-22T09:00:00".
pub fn utc(second: Str) -> Moment { time.parse("2027-{second}Z") else panic("not a moment") }

pub fn wait_until(second: Str) { wait(Duration.from_ms(utc(second).ms() - checkpoint().at)) }

pub fn come_down_at(person: TestClient, id: Str, down: Str) {
  person.send(Server.publishing.set_down_time(decision(person, id), uk(down)))
}

pub fn schedule(person: TestClient, id: Str, up: Str, down: Str? = none) {
  person.send(Server.publishing.schedule(decision(person, id), uk(up), down.map(it => uk(it))))
}
