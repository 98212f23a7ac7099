// Notices that go up and come down at set times, through the page. Each scene begins on 3 March.
import test_tabs { BrowserTab, css, open_blank_tab }
import server/scenarios { anonymous, kill, start, wait }
import ./detail
import ./helpers/accounts { joined, sign_in_by_form, signed_in }
import ./helpers/notices {
  come_down_at, confirm_with, decision, published, reword, schedule, seen_by_visitors, uk,
  wait_until,
}
import ./helpers/sample { Office, public_bridge, ready_bins }
import ./helpers/screens { banner, newest_entry, read_at, schedule_by_form, texts_at, up_field }
import ./main { play }
import ./noticeboard
import ./people
import ./publishing

with scenarios, test_tabs

const mark = "Its schedule was cancelled"

fn editors_screen(office: Office) -> BrowserTab { office.elin.open_tab("/board/{office.id}") }

// The lane that its card is in, and then the card's times and mark. Owen signs in afresh for each
// of these, since a session lasts only 30 days.
fn lane_and_card() -> List<Text> {
  texts_at(signed_in("owen"), "/board", ".lane.has-work h2, .card .set-times p")
}

fn banner_of(id: Str) -> List<Text> { read_at(signed_in("owen"), "/board/{id}", banner) }
fn entry_of(id: Str) -> List<Text> { read_at(signed_in("owen"), "/board/{id}", newest_entry) }

fn history_size(office: Office) -> Int {
  office.owen.send(Server.detail.get(office.id)).history.items.size
}

fn on_public_page(selector: Str) -> List<Text> { texts_at(anonymous(), "/", "article {selector}") }
fn public_dates() -> List<Text> { on_public_page("header span") }

fn scheduled_bins() -> Office {
  office = ready_bins()
  schedule(office.elin, office.id, "03-22T09:00", down: "04-03T18:00")
  office
}

// It's public until 18:00 on 12 March, and an officer has since edited the English.
fn edited_bridge() -> Office {
  office = public_bridge()
  reword(office.owen, office.id, :english, "12 March", "19 March")
  office
}

fn scheduled_bridge() -> Office {
  office = edited_bridge()
  confirm_with(office.tesni, office.id, "12 Mawrth", "19 Mawrth")
  schedule(office.elin, office.id, "03-10T07:00", down: "03-19T18:00")
  office
}

fn public_replies(id: Str) -> List<(Int, Text)> {
  replies = [
    anonymous().post_call(Server.noticeboard.list("", none, 1)),
    anonymous().post_call(Server.noticeboard.list("Easter", none, 1)),
    anonymous().post_call(Server.noticeboard.get(id)),
  ]

  replies.map(reply => (reply.status(), reply.json_at("")))
}

test "a notice goes up at its time with no sign beforehand, comes down, and is Ended" {
  play(() => {
    office = ready_bins()
    _ = published(office.owen, office.tesni, office.elin)
    before = public_replies(office.id)
    tab = editors_screen(office)
    schedule_by_form(tab, "2027-03-22T09:00", down: "2027-04-03T18:00")
    tab.close()
    expect lane_and_card()
      == ["Scheduled", "Goes up at 09:00 on 22 March", "Comes down at 18:00 on 3 April"]

    wait_until("03-22T08:59:59")
    expect public_replies(office.id) == before
    wait_until("03-22T09:01:00")
    expect on_public_page("[lang=en] h2") == ["Bin collections over Easter", "Bins"]
    expect public_dates() == ["Published 22 March 2027", "Published 3 March 2027"]
    expect entry_of(office.id) == [
      "Elin published it",
      "The “needed by” date, 22 March 2027, was cleared.",
      "This was set beforehand, and was due at 09:00 on 22 March 2027.",
    ]

    wait_until("04-03T16:59:59")
    expect seen_by_visitors(office.id)?.pair == sample.bins
    wait_until("04-03T17:00:00")
    expect public_replies(office.id) == before
    expect banner_of(office.id) == ["Ended"] and lane_and_card() == []
    expect entry_of(office.id)
      == ["Elin took it down", "This was set beforehand, and was due at 18:00 on 3 April 2027."]
  })
}

const warning = "This notice is set to go up at 09:00 on 22 March. Saving a change cancels that, and an editor will have to schedule it again."

test "an edit cancels a schedule, after a warning, and no confirmation brings it back" {
  play(() => {
    office = scheduled_bins()
    wait_until("03-10T09:00:00")
    tab = office.owen.open_tab("/board/{office.id}")
    tab.type("Your comment", "Is this right?")
    tab.click("Add comment")
    tab.click("Edit the English")
    tab.click("Save")
    reword(office.owen, office.id, :english, "Monday", "Monday")
    expect banner(tab)[0] == "Scheduled"

    tab.click("Edit the English")
    tab.type("English text", sample.bins.english.body.replace("Monday", "Friday"))
    expect tab.is_visible(warning)
    tab.click("Save")
    expect lane_and_card() == ["Into Welsh", mark] and banner(tab) == ["English → Welsh", mark]
    expect newest_entry(tab) == [
      "Owen edited it",
      "The time to go up, 09:00 on 22 March 2027, was cancelled.",
      "The time to come down, 18:00 on 3 April 2027, was dropped.",
    ]

    tab.close()
    reword(office.owen, office.id, :english, "Friday", "Monday")
    confirm_with(office.tesni, office.id, "Llun", "Llun")
    wait_until("03-22T09:05:00")
    expect lane_and_card() == ["Ready to publish", mark] and seen_by_visitors(office.id) is none
  })
}

test "a new topic or date cancels a schedule, after a warning" {
  play(() => {
    office = scheduled_bins()
    tab = office.owen.open_tab("/board/{office.id}")
    tab.click("Topic and date")
    (field, typed) = each(("Topic", "roads"), ("Needed by (optional)", "2027-03-23"))
    tab.type(field, typed)
    expect tab.is_visible(warning)
    tab.click("Save")
    tab.close()
    wait_until("03-22T09:05:00")
    expect lane_and_card() == ["Ready to publish", mark] and seen_by_visitors(office.id) is none
  })
}

test "someone who is already typing is warned once the notice is scheduled" {
  play(() => {
    office = ready_bins()
    tab = office.owen.open_tab("/board/{office.id}")
    tab.click("Edit the Welsh")
    tab.type("Welsh text", "Rhywbeth arall")
    expect not tab.screen().contains("cancels")
    schedule(office.elin, office.id, "03-22T09:00")
    wait(2s)
    expect tab.is_visible(warning) and tab.value("Welsh text") == "Rhywbeth arall"
  })
}

test "a revision is shown the time that it would inherit, and goes up as an update" {
  play(() => {
    office = edited_bridge()
    confirm_with(office.tesni, office.id, "12 Mawrth", "19 Mawrth")
    tab = editors_screen(office)
    expect banner(tab) == ["Ready to publish", "Comes down at 18:00 on 12 March"]
    expect tab.is_visible(css(".banner button", text: "Publish this revision"))
    schedule_by_form(tab, "2027-03-12T18:00")
    expect tab.is_visible("It has to come down later than it goes up.")
    schedule_by_form(tab, "2027-03-10T07:00", down: "2027-03-19T18:00")
    expect banner(tab)[0] == "Scheduled"
    tab.close()

    wait_until("03-10T06:59:59")
    expect seen_by_visitors(office.id)?.pair == sample.bridge
    wait_until("03-10T07:01:00")
    revision = office.owen.send(Server.detail.get(office.id)).agreed
    expect revision != sample.bridge and seen_by_visitors(office.id)?.pair == revision
    expect public_dates() == ["Updated 10 March 2027"]
    wait_until("03-19T17:59:59")
    expect seen_by_visitors(office.id)?.pair == revision
    wait_until("03-19T18:00:00")
    expect seen_by_visitors(office.id) is none
  })
}

test "a public pair comes down at its time, and its notice's open job stays in its lane" {
  play(() => {
    office = edited_bridge()
    wait_until("03-12T17:59:59")
    expect seen_by_visitors(office.id)?.pair == sample.bridge
    wait_until("03-12T18:00:00")
    expect seen_by_visitors(office.id) is none
    wait(1m)
    expect lane_and_card() == ["Into Welsh"]
      and editors_screen(office).texts(css(".pane.english ins")) == ["19"]
    confirm_with(office.tesni, office.id, "12 Mawrth", each("19 Mawrth", "12 Mawrth"))
    expect lane_and_card() == ["Ready to publish"]
  })
}

test "Take down drops both times, without marking the schedule as cancelled" {
  play(() => {
    office = scheduled_bridge()
    wait_until("03-09T09:00:00")
    office.elin.send(Server.publishing.take_down(decision(office.elin, office.id)))
    expect entry_of(office.id) == [
      "Elin took it down",
      "The time to go up, 07:00 on 10 March 2027, was cancelled.",
      "The time to come down, 18:00 on 19 March 2027, was dropped.",
    ]

    wait_until("03-10T07:05:00")
    expect lane_and_card() == ["Ready to publish"] and seen_by_visitors(office.id) is none
  })
}

test "an edit to a public notice cancels only its time to go up" {
  play(() => {
    office = scheduled_bridge()
    wait_until("03-09T09:00:00")
    reword(office.owen, office.id, :english, "Chapel", "Church")
    expect lane_and_card() == ["Into Welsh", mark, "Comes down at 18:00 on 19 March"]
    wait_until("03-19T17:59:59")
    expect seen_by_visitors(office.id)?.pair == sample.bridge
    wait_until("03-19T18:00:00")
    expect seen_by_visitors(office.id) is none
  })
}

fn switch_off(from: Str, to: Str) {
  wait_until(from)
  kill()
  wait_until(to)
  start([])
}

test "a notice that fell due while the server was off goes up when it starts" {
  play(() => {
    office = scheduled_bins()
    switch_off("03-22T08:00:00", "03-23T10:00:00")
    wait(1m)
    expect public_dates() == ["Published 23 March 2027"]
    expect entry_of(office.id)
      .has("This was set beforehand, and was due at 09:00 on 22 March 2027.")
  })
}

test "a notice whose times both passed while the server was off doesn't go up, and is marked" {
  play(() => {
    office = scheduled_bins()
    switch_off("03-22T08:00:00", "04-04T10:00:00")
    for _ in 0..5 {
      expect seen_by_visitors(office.id) is none
      wait(500ms)
    }

    expect lane_and_card() == ["Ready to publish", mark]
    expect entry_of(office.id) == [
      "It didn't go up as Elin had scheduled, since both its times had passed",
      "The time to go up, 09:00 on 22 March 2027, was cancelled.",
      "The time to come down, 18:00 on 3 April 2027, was dropped.",
    ]
  })
}

test "if both of a revision's times passed while the server was off, the old pair comes down" {
  play(() => {
    office = scheduled_bridge()
    switch_off("03-10T06:00:00", "03-20T10:00:00")
    expect seen_by_visitors(office.id) is none
    wait(1m)
    expect lane_and_card() == ["Ready to publish", mark]
    expect entry_of(office.id) == [
      "Elin took it down",
      "This was set beforehand, and was due at 18:00 on 19 March 2027.",
      "The time to go up, 07:00 on 10 March 2027, was cancelled.",
    ]
  })
}

test "the very first visitor after a start doesn't get a notice whose time has passed" {
  play(() => {
    office = scheduled_bins()
    switch_off("04-03T16:00:00", "04-04T10:00:00")
    expect seen_by_visitors(office.id) is none
    expect banner_of(office.id) == ["Ended"]
  })
}

test "only an editor sets a time" {
  play(() => {
    office = scheduled_bins()
    (seen, size) = (decision(office.elin, office.id), history_size(office))
    for call in [
      Server.publishing.schedule(seen, uk("03-23T09:00"), none),
      Server.publishing.cancel_schedule(seen),
      Server.publishing.set_down_time(seen, uk("04-04T18:00")),
      Server.publishing.publish(seen, down: uk("04-04T18:00")),
    ] {
      expect office.owen.send(call) fails e and e.message == "Only an editor can do that."
      expect office.tesni.send(call) fails e and e.message == "Only an editor can do that."
    }

    expect history_size(office) == size
  })
}

test "a time that doesn't fit the notice or the clocks is refused" {
  play(() => {
    office = ready_bins()
    (elin, id, size) = (office.elin, office.id, history_size(office))
    for (typed, why) in [
      ("03-02T09:00", "That time has already passed."),
      ("03-28T01:30", "The clocks go forward that night, and skip that time."),
    ] {
      expect schedule(elin, id, typed) fails e and e.message == why and e.field == "up"
      expect schedule(elin, id, "03-04T09:00", down: typed) fails e
        and e.message == why
        and e.field == "down"
      expect elin.send(Server.publishing.publish(decision(elin, id), down: uk(typed))) fails e
        and e.message == why
    }

    expect come_down_at(elin, id, "04-03T18:00") fails e
      and e.message == "This notice isn't public or scheduled."
    expect history_size(office) == size and seen_by_visitors(id) is none

    reword(office.owen, id, :english, "Monday", "Friday")
    expect schedule(elin, id, "03-22T09:00") fails e
      and e.message == "A translator has to confirm the latest wording first."
    expect history_size(office) == size + 1
  })
}

test "a decision from a screen that doesn't show a colleague's change of time is refused" {
  play(() => {
    office = scheduled_bins()
    (late, admin) = (decision(office.elin, office.id), signed_in("admin"))
    if each(true, false) {
      schedule(admin, office.id, "03-24T09:00", down: "04-03T18:00")
    } else {
      come_down_at(admin, office.id, "04-10T18:00")
    }

    size = history_size(office)
    for call in [
      Server.publishing.schedule(late, uk("03-23T09:00"), uk("04-03T18:00")),
      Server.publishing.set_down_time(late, none),
      Server.publishing.cancel_schedule(late),
      Server.publishing.publish(late),
      Server.publishing.archive(late),
    ] {
      expect office.elin.send(call) fails e and e.code == "changed_elsewhere"
    }

    expect history_size(office) == size and seen_by_visitors(office.id) is none
  })
}

test "a time is the UK's, the first of two, and outlasts its editor's account" {
  play(() => {
    (office, (_, nia_id)) = (ready_bins(), joined("Nia", :editor))
    id = office.id
    tab = open_blank_tab()
    tab.set_time_zone("America/New_York")
    tab.visit("/board/{id}")
    sign_in_by_form(tab, "nia", "a-password")
    schedule_by_form(tab, "2027-10-31T01:30")
    expect banner(tab) == ["Scheduled", "Goes up at 01:30 on 31 October"]
    tab.click("Change the times")
    expect tab.value(up_field) == "2027-10-31T01:30"
    tab.close()
    signed_in("admin").send(
      each(Server.people.set_disabled(nia_id, true), Server.people.set_role(nia_id, :officer))
    )

    wait_until("10-31T00:29:59")
    expect seen_by_visitors(id) is none
    wait_until("10-31T00:31:00")
    expect seen_by_visitors(id)?.pair == sample.bins
    expect entry_of(office.id)[0] == "Nia published it"
  })
}
