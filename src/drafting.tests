import tasks
import test_tabs { css }
import time
import server/scenarios { anonymous, wait }
import ./detail
import ./helpers/accounts { editor, joined, officer, signed_in, translator }
import ./helpers/notices {
  agreed, change_day, confirmation, decision, drafted, drafting_in, english, needed, pair,
}
import ./main { play }
import ./publishing
import ./translating

test "a notice can be drafted in either language, but not by a visitor" with scenarios, test_tabs {
  play(() => {
    (owen, bins) = (joined("owen").0, Wording { title: "Bins", body: "On Monday." })
    _ = owen.send(drafting_in(:english, bins, Details {}))
    _ = owen.send(drafting_in(:welsh, Wording { title: "Ffyrdd", body: "Ar gau." }, Details {}))
    expect anonymous().send(drafting_in(:english, bins, Details {})) fails e
      and e.kind is :signed_out
    expect owen.open_tab("/board").texts(css("h3")) == ["Bins", "Ffyrdd"]
  })
}

test "an edit doesn't overwrite one that its author hasn't seen" with scenarios {
  play(() => {
    (owen, elin) = (officer(), editor())
    id = drafted(owen)
    change_day(owen, id, :english, "Monday", "Tuesday")
    expect change_day(elin, id, :english, "Monday", "Friday") fails e
      and e.code == "changed_elsewhere"
    change_day(elin, id, :english, "Tuesday", "Friday")
  })
}

// One person in three tabs makes for a short scene, so that more orders are tried.
test "of three edits of one text at once, one is saved and the others are told" with scenarios {
  play(() => {
    admin = signed_in("admin")
    id = drafted(admin)
    simulate(only: [], () => {
      replies = tasks.map_index(3, i => {
        change = Edit.of(some(english("Monday")), some(english("day {i}")))
        admin.post_call(Server.drafting.revise(id, :english, change))
      })

      expect replies.count(reply => reply.contains("changed_elsewhere")) == 2
      winner = replies.find_where(reply => reply.status() == 200) else panic("one is saved")
      shown = admin.send(Server.detail.get(id))
      expect shown.texts.english == english("day {winner}") and shown.history.items.size == 2
    })
  })
}

test "a topic isn't overwritten by someone who hasn't seen it" with scenarios {
  play(() => {
    owen = officer()
    (id, waste) = (drafted(owen), Details { topic: :waste })
    _ = owen.send(Server.drafting.set_details(id, Edit.of(waste, Details { topic: :roads })))
    late = Server.drafting.set_details(id, Edit.of(waste, Details { topic: :care }))
    expect editor().send(late) fails e and e.code == "changed_elsewhere"
    expect owen.send(Server.detail.get(id)).details.topic is :roads
  })
}

// A scene starts on 2027-03-01.
test "a notice can't be needed by a day that has passed, but a late one's topic can change"
    with scenarios {
  play(() => {
    owen = officer()
    yesterday = Details { needed_by: time.Date.parse("2027-02-28") }
    today = Details { needed_by: time.Date.parse("2027-03-01") }
    expect owen.send(drafting_in(:english, english("Monday"), yesterday)) fails e
      and e.message == "That date has already passed."
    id = owen.send(drafting_in(:english, english("Monday"), today))
    expect owen.send(Server.drafting.set_details(id, Edit.of(today, yesterday))) fails e
      and e.message == "That date has already passed."

    wait(48h)
    roads = Details { ..today, topic: :roads }
    _ = owen.send(Server.drafting.set_details(id, Edit.of(today, roads)))
    expect owen.send(Server.detail.get(id)).details == roads
  })
}

test "a notice keeps its topic and its date through all other work on it" with scenarios {
  play(() => {
    (owen, tesni, elin) = (officer(), translator(), editor())
    details = needed(:roads, "2090-03-12")
    id = owen.send(drafting_in(:english, english("Monday"), details))
    for step in 0..7 {
      match step {
        0 => tesni.send(Server.translating.take_job(id, none))
        1 => tesni.send(Server.translating.give_back(id))
        2 => owen.send(Server.drafting.comment(id, "Is it Monday?"))
        3 => change_day(owen, id, :english, "Monday", "Friday")
        4 => elin.send(Server.publishing.archive(decision(elin, id)))
        5 => elin.send(Server.publishing.restore(decision(elin, id)))
        else =>
          tesni.send(Server.translating.confirm(id, confirmation(0, 2, pair("Gwener", "Friday"))))
      }

      expect owen.send(Server.detail.get(id)).details == details
    }
  })
}

// ## Through the page

test "an officer drafts in Welsh, is told of mistakes, and keeps their typing through a reload"
    with scenarios, test_tabs {
  play(() => {
    tab = officer().open_tab("/board")
    tab.click("Draft a notice")
    tab.click("Welsh")
    tab.type("Welsh title", " ")
    tab.type("Welsh text", "Dim dŵr heddiw.")
    tab.type("Topic", "housing")
    tab.type("Needed by (optional)", "2027-02-28")
    tab.click("Send for translation")
    expect tab.is_visible("Enter a title of up to 150 characters.")
    tab.type("Welsh title", "Dŵr")
    tab.click("Send for translation")
    expect tab.screen().contains("That date has already passed.")

    tab.reload()
    tab.type("Needed by (optional)", "2027-03-05")
    tab.click("Send for translation")
    expect tab.texts(css(".banner strong")) == ["Welsh → English"]
    expect tab.has_text(css(".pane.welsh"), "Dim dŵr heddiw.")
    expect tab.has_text(css(".pane.english"), "Not written yet.")
    expect tab.has_text(css(".facts"), "Housing") and tab.is_visible("Needed by 5 March")
  })
}

test "editing the second language warns first, and then flags the notice"
    with scenarios, test_tabs {
  play(() => {
    tab = officer().open_tab("/board/{drafted(editor())}")
    tab.click("Edit the Welsh")
    expect tab.has_text(css(".pane.welsh"), "a translator will have to reconcile the two")
    tab.type("Welsh title", "Biniau")
    tab.type("Welsh text", "Dydd Llun.")
    tab.reload()
    tab.click("Save")
    expect tab.texts(css(".banner strong")) == ["Edited on both sides"]
    expect tab.texts(css(".pane.welsh .wording p")) == ["Dydd Llun."]
  })
}

test "of two people editing one text, the second is asked before overwriting the first"
    with scenarios, test_tabs {
  play(() => {
    (owen, elin) = (officer(), editor())
    id = agreed(owen, translator())
    tab = owen.open_tab("/board/{id}")
    tab.click("Edit the English")
    tab.type("English text", "Bins go out on Sunday.")
    change_day(elin, id, :english, "Monday", "Friday")
    wait(2s)
    tab.click("Save")
    expect tab.screen().contains("Bins go out on Friday.")
    expect owen.send(Server.detail.get(id)).texts.english == english("Friday")
    tab.click("Keep mine")
    tab.click("Save")
    expect owen.send(Server.detail.get(id)).texts.english == english("Sunday")
  })
}

test "changing the topic opens no job" with scenarios, test_tabs {
  play(() => {
    owen = officer()
    tab = owen.open_tab("/board/{agreed(owen, translator())}")
    tab.click("Topic and date")
    tab.type("Topic", "roads")
    tab.click("Save")
    expect tab.has_text(css(".facts"), "Roads and transport")
    expect tab.texts(css(".banner strong")) == ["Ready to publish"]
  })
}
