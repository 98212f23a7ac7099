import test_tabs { BrowserTab, css }
import server/scenarios { wait }
import ./helpers/accounts { editor, officer, signed_in, translator }
import ./helpers/notices {
  agreed, change_day, come_down_at, confirmation, drafted, pair, published, schedule,
  seen_by_visitors, wait_until,
}
import ./helpers/screens { banner, down_field, up_field }
import ./main { play }
import ./translating

with scenarios, test_tabs

fn buttons(tab: BrowserTab) -> List<Text> {
  wait(2s)
  tab.texts(css(".banner button"))
}

test "an editor schedules a notice once, whatever the network does, then moves it and cancels it" {
  play(() => {
    id = agreed(officer(), translator())
    tab = editor().open_tab("/board/{id}")
    tab.click("Schedule")
    expect tab.is_disabled("Publish")
    tab.type(up_field, "2027-03-22T09:00")
    tab.type(down_field, "2027-04-03T18:00")
    tab.set_network(each(:ok, :lost_reply(1)))
    tab.click("Save the schedule")
    wait(45s)
    expect banner(tab)
      == ["Scheduled", "Goes up at 09:00 on 22 March", "Comes down at 18:00 on 3 April"]
    expect tab.count(css(".history li")) == 3

    tab.click("Change the times")
    expect tab.value(up_field) == "2027-03-22T09:00" and tab.value(down_field) == "2027-04-03T18:00"
    tab.type(up_field, "2028-01-02T00:00")
    tab.click("Save the schedule")
    expect tab.is_visible("It has to come down later than it goes up.")
    tab.type(down_field, "")
    tab.click("Save the schedule")
    expect banner(tab) == ["Scheduled", "Goes up at 00:00 on 2 January 2028"]

    tab.click("Cancel the schedule")
    expect banner(tab) == ["Ready to publish"]
  })
}

test "an editor publishes until a time, then moves that time and removes it" {
  play(() => {
    id = agreed(officer(), translator())
    tab = editor().open_tab("/board/{id}")
    tab.click("Publish until…")
    tab.click("Publish now")
    expect seen_by_visitors(id) is none
    tab.type("Comes down (UK time)", "2027-03-12T18:00")
    tab.click("Publish now")
    expect banner(tab) == ["Published", "Comes down at 18:00 on 12 March"]
    expect seen_by_visitors(id)?.pair == pair("Llun", "Monday")

    tab.click("Time to come down")
    tab.type(down_field, "2027-03-19T18:00")
    tab.click("Save the time")
    expect banner(tab) == ["Published", "Comes down at 18:00 on 19 March"]
    tab.click("Time to come down")
    tab.type(down_field, "")
    tab.click("Save the time")
    expect banner(tab) == ["Published"]
  })
}

test "an editor is offered just the times that a notice can have" {
  play(() => {
    (owen, tesni, elin) = (officer(), translator(), editor())
    expect buttons(elin.open_tab("/board/{drafted(owen)}")) == ["Archive"]
    id = published(owen, tesni, elin)
    tab = elin.open_tab("/board/{id}")
    expect buttons(tab) == ["Take down", "Time to come down"]
    change_day(owen, id, :english, "Monday", "Friday")
    expect buttons(tab) == ["Take down", "Time to come down"]
    tesni.send(Server.translating.confirm(id, confirmation(1, 2, pair("Gwener", "Friday"))))
    expect buttons(tab)
      == ["Take down", "Publish this revision", "Schedule", "Publish until…", "Time to come down"]
    schedule(elin, id, "03-01T09:03", down: "03-01T09:04")
    expect buttons(tab) == [
      "Take down",
      "Publish this revision",
      "Cancel the schedule",
      "Change the times",
      "Publish until…",
    ]
    expect buttons(owen.open_tab("/board/{id}")) == []
      and buttons(tesni.open_tab("/board/{id}")) == []
    wait_until("03-01T09:05:00")
    expect banner(tab) == ["Ended"]
    expect buttons(tab) == ["Archive", "Publish", "Schedule", "Publish until…"]
  })
}

test "nothing is scheduled or published until a time while the pair is out of sight" {
  play(() => {
    id = agreed(officer(), translator())
    tab = editor().open_tab("/board/{id}")
    (opener, sender) = each(("Schedule", "Save the schedule"), ("Publish until…", "Publish now"))
    tab.click("Edit the English")
    expect tab.is_disabled(opener)
    tab.click("Cancel")
    tab.click(opener)
    expect tab.is_enabled(sender)
    tab.click("Edit the Welsh")
    expect tab.is_disabled(sender)
  })
}

test "a schedule that was typed for one pair isn't saved for the next without a stop" {
  play(() => {
    (owen, tesni) = (officer(), translator())
    id = agreed(owen, tesni)
    tab = editor().open_tab("/board/{id}")
    tab.click("Schedule")
    tab.type(up_field, "2027-03-22T09:00")
    change_day(owen, id, :english, "Monday", "Friday")
    wait(2s)
    tesni.send(Server.translating.confirm(id, confirmation(1, 2, pair("Gwener", "Friday"))))
    wait(2s)
    expect not tab.is_visible("Save the schedule") and tab.is_enabled("Publish")
    tab.click("Schedule")
    tab.type(up_field, "2027-03-22T09:00")
    tab.click("Save the schedule")
    expect tab.screen().contains("has changed since") and banner(tab) == ["Ready to publish"]
    tab.click("Save the schedule")
    expect banner(tab) == ["Scheduled", "Goes up at 09:00 on 22 March"]
  })
}

test "Publish is stopped once if a colleague has just scheduled the notice" {
  play(() => {
    id = agreed(officer(), translator())
    tab = editor().open_tab("/board/{id}")
    schedule(signed_in("admin"), id, "03-22T09:00")
    wait(2s)
    tab.click("Publish")
    tab.click("Publish now")
    expect tab.screen().contains("has changed since") and seen_by_visitors(id) is none
    tab.click("Publish")
    tab.click("Publish now")
    expect banner(tab) == ["Published"]
  })
}

const early_question = "Publish this before 09:00 on 22 March?"

test "Publish asks first on a scheduled notice, and does nothing if the editor declines" {
  play(() => {
    wait_until("03-03T09:00:00")
    (elin, id) = (editor(), agreed(officer(), translator()))
    schedule(elin, id, "03-22T09:00")
    tab = elin.open_tab("/board/{id}")
    tab.click("Publish")
    expect tab.is_visible(early_question) and seen_by_visitors(id) is none

    // A second press of Enter mustn't be taken for yes.
    expect tab.is_focused("Keep the schedule")
    if each(true, false) { tab.click("Keep the schedule") } else { tab.press("escape") }
    expect banner(tab) == ["Scheduled", "Goes up at 09:00 on 22 March"]
    expect tab.count(css(".history li")) == 3 and seen_by_visitors(id) is none

    tab.click("Publish")
    tab.click("Publish now")
    expect seen_by_visitors(id)?.pair == pair("Llun", "Monday") and banner(tab) == ["Published"]
  })
}

test "Publish takes one press on a notice that's only ready, and then it can be given a time" {
  play(() => {
    wait_until("03-03T09:00:00")
    id = agreed(officer(), translator())
    tab = editor().open_tab("/board/{id}")
    tab.click("Publish")
    expect seen_by_visitors(id)?.pair == pair("Llun", "Monday")
    tab.click("Time to come down")
    tab.type(down_field, "2027-03-12T18:00")
    tab.click("Save the time")
    expect tab.texts(css(".history .event"))[0] == "Elin changed its time to come down"
    expect not tab.screen().contains("end time")
  })
}

test "a yes to publishing a revision early doesn't cover a time that was set after the question" {
  play(() => {
    (admin, elin) = (signed_in("admin"), editor())
    id = published(admin, admin, admin)
    change_day(admin, id, :english, "Monday", "Friday")
    admin.send(Server.translating.confirm(id, confirmation(1, 2, pair("Gwener", "Friday"))))
    schedule(admin, id, "03-22T09:00")
    tab = elin.open_tab("/board/{id}")
    tab.click("Publish this revision")
    expect tab.is_visible(early_question)
    schedule(admin, id, "03-29T09:00")
    wait(2s)
    tab.click("Publish now")
    expect tab.screen().contains("has changed since")
    expect seen_by_visitors(id)?.pair == pair("Llun", "Monday")
    tab.click("Publish this revision")
    expect tab.is_visible("Publish this before 09:00 on 29 March?")
  })
}

test "a yes to publishing early doesn't cover a pair that was agreed after the question" {
  play(() => {
    admin = signed_in("admin")
    id = agreed(admin, admin)
    schedule(admin, id, "03-22T09:00")
    tab = editor().open_tab("/board/{id}")
    tab.click("Publish")
    change_day(admin, id, :english, "Monday", "Friday")
    wait(each(0s, 2s))
    admin.send(Server.translating.confirm(id, confirmation(1, 2, pair("Gwener", "Friday"))))
    wait(2s)
    if tab.is_visible("Publish now") { tab.click("Publish now") }
    expect banner(tab) == ["Ready to publish", "Its schedule was cancelled"]
    expect seen_by_visitors(id) is none
  })
}

test "an open form follows a colleague's change to the time that hasn't been typed over" {
  play(() => {
    (admin, id) = (signed_in("admin"), agreed(officer(), translator()))
    schedule(admin, id, "03-22T09:00", down: "04-03T18:00")
    tab = editor().open_tab("/board/{id}")
    tab.click("Change the times")
    tab.type(up_field, "2027-03-23T09:00")
    come_down_at(admin, id, "04-10T18:00")
    wait(2s)
    tab.click("Save the schedule")
    expect tab.screen().contains("has changed since")
      and tab.value(down_field) == "2027-04-10T18:00"
    tab.click("Save the schedule")
    expect banner(tab)
      == ["Scheduled", "Goes up at 09:00 on 23 March", "Comes down at 18:00 on 10 April"]
  })
}

test "a time to come down that's half typed isn't taken as none" {
  play(() => {
    elin = editor()
    id = published(officer(), translator(), elin)
    come_down_at(elin, id, "03-12T18:00")
    tab = elin.open_tab("/board/{id}")
    tab.click("Time to come down")
    tab.press("backspace")
    expect tab.value(down_field) == ""
    tab.click("Save the time")
    expect tab.count(css(".field-error")) == 1
    expect banner(tab) == ["Published", "Comes down at 18:00 on 12 March"]
  })
}
