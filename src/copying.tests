// Starting a notice from a copy of another.
import calls { Edit, Seen }
import tasks
import test_tabs { BrowserTab, css }
import time
import server/scenarios { TestClient, anonymous, kill, start, wait }
import ../share/wording { Language, Pair }
import ./board
import ./detail
import ./drafting { Original }
import ./helpers/accounts { editor, officer, signed_in, translator }
import ./helpers/notices {
  agreed, change_day, change_details, come_down_at, copied, decision, drafted, english, needed,
  original, pair, published, reword, schedule, seen_by_visitors, wait_until,
}
import ./helpers/sample { Office, office_with, public_bridge, ready_bins }
import ./helpers/screens { banner, down_field, texts_at, up_field }
import ./main { play }
import ./notice { Confirmation, Details }
import ./noticeboard
import ./publishing
import ./times { Times }
import ./translating

with scenarios, test_tabs

test "a copy of a notice with a job has that job, and can't go up until it's confirmed itself" {
  play(() => {
    (owen, tesni, elin) = (officer(), translator(), editor())
    edited: List<Language> = each([], [:welsh], [:english], [:welsh, :english])
    id = if edited.is_empty() { drafted(owen) } else { published(owen, tesni, elin) }
    if edited.has(:welsh) { change_day(owen, id, :welsh, "Llun", "Gwener") }
    if edited.has(:english) { change_day(owen, id, :english, "Monday", "Friday") }
    tesni.send(Server.translating.take_job(id, none))

    new = copied(elin, id)
    (was, shown) = (owen.send(Server.detail.get(id)), owen.send(Server.detail.get(new)))
    expect shown.job is not none and (shown.job, shown.stage) == (was.job, was.stage)
    expect (shown.texts, shown.agreed) == (was.texts, was.agreed) and shown.taken_by is none

    typed = pair("Gwener", "Friday")
    both = Pair {
      welsh: shown.texts.welsh else typed.welsh,
      english: shown.texts.english else typed.english,
    }

    sent = Confirmation { opened: shown.versions, pair: both, reconciliation: "Both." }
    tesni.send(Server.translating.confirm(id, sent))
    expect elin.send(Server.publishing.publish(decision(elin, new))) fails e
      and e.message == "A translator has to confirm the latest wording first."
    expect schedule(elin, new, "03-22T09:00") fails e
      and e.message == "A translator has to confirm the latest wording first."

    without_a_note = Confirmation { ..sent, reconciliation: none }
    if edited.size == 2 {
      expect tesni.send(Server.translating.confirm(new, without_a_note)) fails _
    }

    tesni.send(Server.translating.confirm(new, sent))
    elin.send(Server.publishing.publish(decision(elin, new)))
    expect seen_by_visitors(new)?.pair == both
  })
}

test "a copy has the latest topic, and no schedule or cancelled mark" {
  play(() => {
    (owen, elin) = (officer(), editor())
    id = published(owen, translator(), elin)
    change_details(owen, id, Details { topic: :roads })
    schedule(elin, id, "03-01T09:05", down: "03-01T09:10")
    if each(true, false) { change_details(owen, id, needed(:roads, "2027-03-22")) }
    was = owen.send(Server.detail.get(id))

    new = copied(owen, id)
    expect owen.send(Server.detail.get(id)) == was
    wait_until("03-01T09:06:00")
    shown = owen.send(Server.detail.get(new))
    expect shown.stage is :ready and shown.details == Details { topic: :roads }
    expect shown.times == Times {} and not shown.is_cancelled and seen_by_visitors(new) is none
  })
}

fn cards(person: TestClient) -> Int { person.send(Server.board.open_work()).size }

test "Copy is stopped by an edit or a topic that its screen lacks, and by nothing else" {
  play(() => {
    (owen, elin) = (officer(), editor())
    id = agreed(owen, translator())
    seen = original(owen, id)
    change_details(elin, id, needed(:waste, "2027-03-22"))
    elin.send(Server.drafting.comment(id, "Noted."))
    schedule(elin, id, "03-22T09:00")
    _ = owen.send(Server.drafting.make_copy(seen))

    match each("welsh", "english", "topic") {
      "welsh" => change_day(elin, id, :welsh, "Llun", "Gwener")
      "english" => change_day(elin, id, :english, "Monday", "Friday")
      else => change_details(elin, id, needed(:roads, "2027-03-22"))
    }

    expect owen.send(Server.drafting.make_copy(seen)) fails e and e.code == "changed_elsewhere"
    expect cards(owen) == 2
  })
}

test "visitors are sent a copy just as they would be a notice that was written afresh" {
  play(() => {
    (owen, tesni, elin) = (officer(), translator(), editor())
    id = published(owen, tesni, elin)
    come_down_at(elin, id, "03-12T18:00")
    wait(48h)
    (new, fresh) = (copied(owen, id), agreed(owen, tesni))
    replies = [new, fresh].map(it => {
      elin.send(Server.publishing.publish(decision(elin, it)))
      at = seen_by_visitors(it)?.at else panic("it's public")
      expect "{time.date(at)}" == "2027-03-03"
      reply = anonymous().post_call(Server.noticeboard.get(it)).json_at("")
      reply.replace(it, "its id").replace("{at}", "its time")
    })

    expect replies[0] == replies[1] and new.size == fresh.size and new[..6] != id[..6]
  })
}

// One person in three tabs makes for a short scene, so that more orders are tried.
test "of two copies and an edit at once, each copy is refused or has the pair that was seen" {
  play(() => {
    admin = signed_in("admin")
    id = agreed(admin, admin)
    seen = original(admin, id)
    simulate(only: [], () => {
      replies = tasks.map_index(3, i => {
        if i != 1 { return admin.post_call(Server.drafting.make_copy(seen)) }
        change = Edit.of(some(english("Monday")), some(english("Friday")))
        admin.post_call(Server.drafting.revise(id, :english, change))
      })

      expect replies[1].status() == 200
      made = [0, 2].filter(i => not replies[i].contains("changed_elsewhere"))
      expect cards(admin) == 1 + made.size
      for i in made {
        shown = admin.send(Server.detail.get(replies[i].text_at("")))
        expect shown.stage is :ready and shown.texts.english == english("Monday")
      }
    })
  })
}

// ## Through the page

// Returns the id of the notice that's then on the screen.
fn press_copy(tab: BrowserTab) -> Text {
  tab.click("Copy")
  tab.address().strip_prefix("/board/") else panic("it's on a notice's screen")
}

fn original_link(tab: BrowserTab) -> Text? { tab.attribute("See the original", "href") }
fn entries(tab: BrowserTab) -> List<Text> { tab.texts(css(".history .event")) }
fn texts_on(tab: BrowserTab) -> List<Text> { tab.texts(css(".panes .wording :is(h3, p)")) }

// Tesni has commented on it, and Mair is another officer.
fn bridge_and_mair() -> (Office, TestClient) {
  office = public_bridge()
  office.tesni.send(Server.drafting.comment(office.id, "Does the school bus use it?"))
  (office, officer(name: "Mair"))
}

test "an officer copies a public notice once, whatever the network does" {
  play(() => {
    (Office { owen, id, .. }, mair) = bridge_and_mair()
    was = owen.send(Server.detail.get(id))
    listed = anonymous().send(Server.noticeboard.list("", none, 1))
    tab = mair.open_tab("/board/{id}")
    texts = texts_on(tab)
    tab.set_network(each(:ok, :lost_reply(1), :repeat(5s)))
    tab.click("Copy")
    wait(45s)
    [card] = owen.send(Server.board.open_work()) else panic("there's one copy")
    expect card.id != id and tab.address() == "/board/{card.id}"

    expect texts.size == 6 and texts_on(tab) == texts
    expect tab.has_text(css(".facts"), "Roads and transport") and tab.is_visible("Not public")
    expect banner(tab) == ["Ready to publish"]
    expect entries(tab) == ["Mair copied it from another notice"]
    expect original_link(tab) == "/board/{id}"
    tab.click("Welsh wording")
    tab.click("English wording")
    expect tab.texts(css(".history .wording :is(h3, p)")) == texts

    expect texts_at(mair, "/board?mine=true", ".lane.has-work h2, .card footer div")
      == ["Ready to publish", "Mair copied it from another notice"]
    expect texts_at(owen, "/board?mine=true", ".card") == []

    expect owen.send(Server.detail.get(id)) == was
    expect anonymous().send(Server.noticeboard.list("", none, 1)) == listed
    replies =
      [card.id, "0123456789abcdef01"].map(it => anonymous().post_call(Server.noticeboard.get(it)))

    expect replies.all(reply => reply.status() == 404)
    expect replies[0].json_at("") == replies[1].json_at("")

    tab.click("See the original")
    expect banner(tab) == ["Published", "Comes down at 18:00 on 12 March"]
  })
}

fn replace_in(tab: BrowserTab, fields: [Str], from: Str, to: Str) {
  for field in fields { tab.type(field, tab.value(field).replace(from, to)) }
}

test "a copy's job marks only what changed, and it's published as a new notice" {
  play(() => {
    (Office { tesni, elin, id, .. }, mair) = bridge_and_mair()
    tab = mair.open_tab("/board/{id}")
    new = press_copy(tab)
    tab.click("Edit the English")
    replace_in(tab, ["English title", "English text"], "Mill", "Church")
    tab.click("Save")
    tab.close()
    expect texts_at(mair, "/board", ".lane.has-work h2, .card footer div")
      == ["Into Welsh", "Mair edited it"]

    job = tesni.open_tab("/board/{new}/job")
    expect job.texts(css(".pane del")) == ["Mill", "Mill"]
    expect job.texts(css(".pane ins")) == ["Church", "Church"]
    expect job.value("Welsh title") == sample.bridge.welsh.title
    expect job.value("Welsh text") == sample.bridge.welsh.body
    replace_in(job, ["Welsh title", "Welsh text"], "Pont y Felin", "Pont yr Eglwys")
    job.click("Confirm that both agree")
    expect job.count("See the original") == 1
    job.close()

    wait_until("03-04T09:00:00")
    elin.send(Server.publishing.publish(decision(elin, new)))
    church: List<Text> = [
      "Published 4 March 2027",
      "Cau Pont yr Eglwys dros dro",
      "Temporary closure of Church Bridge",
    ]

    mill: List<Text> = [
      "Published 3 March 2027",
      "Cau Pont y Felin dros dro",
      "Temporary closure of Mill Bridge",
    ]
    wait_until("03-12T17:59:00")
    expect texts_at(anonymous(), "/", "article :is(header span, h2)") == church + mill
    expect seen_by_visitors(id)?.pair == sample.bridge
    wait_until("03-12T18:00:00")
    expect texts_at(anonymous(), "/", "article :is(header span, h2)") == church
  })
}

test "a copy of an Ended notice, archived or not, is ready, and can be scheduled" {
  play(() => {
    office = office_with(sample.bins, :waste)
    Office { tesni, elin, id, .. } = copy office
    office.publish_until("03-03T09:05")
    wait_until("03-03T09:06:00")
    expect elin.send(Server.detail.get(id)).stage is :ended
    if each(true, false) { elin.send(Server.publishing.archive(decision(elin, id))) }
    was = elin.send(Server.detail.get(id))

    tab = tesni.open_tab("/board/{id}")
    new = press_copy(tab)
    expect banner(tab) == ["Ready to publish"] and elin.send(Server.detail.get(id)) == was
    tab.close()
    editors = elin.open_tab("/board/{new}")
    editors.click("Schedule")
    editors.type(up_field, "2027-03-22T09:00")
    editors.click("Save the schedule")
    editors.close()
    wait_until("03-22T08:59:59")
    expect seen_by_visitors(new) is none
    wait_until("03-22T09:01:00")
    expect seen_by_visitors(new)?.pair == sample.bins

    kill()
    start([])
    reopened = tesni.open_tab("/board/{new}")
    expect entries(reopened)
      == ["Elin published it", "Elin scheduled it", "Tesni copied it from another notice"]
    expect original_link(reopened) == "/board/{id}"
  })
}

test "a copy can be copied, and an edit to it changes neither its original nor its own copy" {
  play(() => {
    Office { owen, elin, id, .. } = ready_bins()
    tab = elin.open_tab("/board/{id}")
    second = press_copy(tab)
    third = press_copy(tab)
    expect original_link(tab) == "/board/{second}"
    before = [id, second, third].map(it => owen.send(Server.detail.get(it)))
    expect before.all(it => it.stage is :ready and it.agreed == sample.bins)
    expect before.map(it => it.details.needed_by?.day) == [some(22), none, none]

    reword(owen, second, :welsh, "Llun", "Mawrth")
    after = [id, second, third].map(it => owen.send(Server.detail.get(it)))
    expect after[1].stage is :into_english and (after[0], after[2]) == (before[0], before[2])
  })
}

test "nothing is copied for a visitor, from nowhere, or from a screen that's out of date" {
  play(() => {
    (Office { owen, tesni, id, .. }, mair) = bridge_and_mair()
    seen = original(owen, id)
    expect anonymous().send(Server.drafting.make_copy(seen)) fails e and e.kind is :signed_out
    unknown = Seen.of(Original { ..seen.value, id: "0123456789abcdef01" })
    expect owen.send(Server.drafting.make_copy(unknown)) fails e and e.kind is :not_found
    expect cards(owen) == 0

    ready = agreed(owen, tesni, both: sample.bins)
    tab = mair.open_tab("/board/{ready}")
    tab.set_network(:late_request(5s))
    tab.click("Copy")
    change_details(owen, ready, Details { topic: :housing })
    tab.set_network(:ok)
    wait(10s)
    expect tab.screen().contains("has changed since") and cards(owen) == 1

    expect tab.has_text(css(".facts"), "Housing") and press_copy(tab) != ready
    expect tab.has_text(css(".facts"), "Housing") and cards(owen) == 2
  })
}

test "a change that the screen already shows doesn't stop Copy" {
  play(() => {
    owen = officer()
    id = agreed(owen, translator())
    tab = owen.open_tab("/board/{id}")
    change_day(editor(), id, :english, "Monday", "Friday")
    wait(2s)
    expect press_copy(tab) != id and banner(tab) == ["English → Welsh"]
    expect tab.texts(css(".pane ins")) == ["Friday"]
  })
}

test "after Copy, an edit that hasn't been saved stays with the original" {
  play(() => {
    owen = officer()
    id = agreed(owen, translator())
    tab = owen.open_tab("/board/{id}")
    tab.click("Edit the English")
    tab.type("English text", "Bins go out on Sunday.")
    expect press_copy(tab) != id and not tab.is_visible("English text")
    tab.click("Edit the English")
    expect tab.value("English text") == "Bins go out on Monday."
    tab.click("See the original")
    expect tab.value("English text") == "Bins go out on Sunday."
  })
}

test "a comment that's being typed stays with the original, unsent, until it's added" {
  play(() => {
    (owen, typed) = (officer(), "Check the bus route.")
    id = agreed(owen, translator(), both: sample.bins)
    tab = owen.open_tab("/board/{id}")
    before = entries(tab)
    tab.type("Your comment", typed)
    new = press_copy(tab)
    expect tab.value("Your comment") == "" and entries(tab).size == 1
    expect not tab.screen().contains(typed)

    if each(true, false) { tab.back() } else { tab.click("See the original") }
    expect tab.value("Your comment") == typed and entries(tab) == before
    tab.click("Add comment")
    expect tab.value("Your comment") == "" and tab.texts(css("blockquote")) == [typed]
    expect entries(tab) == ["Owen commented"] + before
    expect owen.send(Server.detail.get(new)).history.items.size == 1
    tab.reload()
    expect tab.value("Your comment") == ""
  })
}

// Each button that opens a form on a notice's screen, and what can then be typed. List any new one.
const forms: [(Str, [(Str, Str)])] = [
  ("Edit the Welsh", [("Welsh title", "Ailgylchu"), ("Welsh text", "")]),
  ("Edit the English", [("English title", ""), ("English text", "Bins go out on Sunday.")]),
  ("Schedule", [(up_field, "2027-03-22T09:00")]),
  ("Schedule", [(up_field, "2027-03-22T09:00"), (down_field, "")]),
  ("Publish until…", [("Comes down (UK time)", "2027-04-10T18:00")]),
  ("Time to come down", [(down_field, "2027-04-10T18:00")]),
  ("Topic and date", [("Needed by (optional)", "2027-03-22")]),
]

test "whatever is being typed on a notice's screen is still there after Copy, and isn't on the copy" {
  set_time_limit(2m)
  (button, in_form) = forms[each(0..forms.size)]

  // A dialog covers Copy, so it can only be opened while a slow copy is on its way.
  is_slow = button == "Topic and date" or each(false, true)
  play(() => {
    admin = signed_in("admin")
    id = published(admin, admin, admin)
    change_details(admin, id, Details { topic: :roads })
    come_down_at(admin, id, "04-03T18:00")
    was = admin.send(Server.detail.get(id))
    tab = admin.open_tab("/board/{id}")
    if is_slow {
      tab.set_network(:late_request(20s))
      tab.click("Copy")
      tab.set_network(:ok)
    }

    tab.type("Your comment", "Check the bus route.")
    tab.click(button)
    for (field, text) in in_form { tab.type(field, text) }
    if not is_slow { tab.click("Copy") }
    wait(30s)
    expect cards(admin) == 2

    if button != "Topic and date" {
      expect tab.address() != "/board/{id}"
      expect tab.count(css("main :is(input, textarea)")) == 1 and tab.value("Your comment") == ""
      if each(true, false) { tab.back() } else { tab.click("See the original") }
    }

    expect tab.value("Your comment") == "Check the bus route."
    for (field, text) in in_form { expect tab.value(field) == text }
    expect admin.send(Server.detail.get(id)) == was
  })
}

// No script can read such a field, so the test finishes the time to see what was in it.
test "a time that's half typed is still there after Copy" {
  play(() => {
    admin = signed_in("admin")
    id = agreed(admin, admin)
    schedule(admin, id, "03-22T09:00")
    tab = admin.open_tab("/board/{id}")
    tab.click("Change the times")
    tab.press("backspace")
    expect press_copy(tab) == id and cards(admin) == 2
    tab.press_in(up_field, "4")
    expect tab.value(up_field) == "2027-04-22T09:00"
  })
}

// The copy's own button comes up under the pointer, and no notice can be deleted.
test "a double click on Copy makes one copy" {
  play(() => {
    owen = officer()
    owen.open_tab("/board/{drafted(owen)}").double_click("Copy")
    wait(2s)
    expect cards(owen) == 2
  })
}
