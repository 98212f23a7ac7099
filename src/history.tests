import test_tabs { BrowserTab, css }
import time
import server/scenarios { anonymous, wait }
import ./helpers {
  change_details, confirmation, decision, drafted, editor, officer, pair, translator,
}
import ./main { play }
import ./notice { Details }
import ./noticeboard
import ./publishing
import ./translating

with scenarios, test_tabs

// The heading of the newest entry, and then what it says of the topic and the date.
fn newest_entry(tab: BrowserTab) -> List<Text> {
  wait(2s)
  tab.texts(css(".history li:first-child .event, .history li:first-child .details-change"))
}

fn roads_by(day: Str) -> Details { Details { topic: :roads, needed_by: time.Date.parse(day) } }

test "an entry gives the old and the new topic and date, and Publish the date that it cleared" {
  play(() => {
    (owen, elin) = (officer(), editor())
    id = drafted(owen)
    tab = owen.open_tab("/board/{id}")
    expect newest_entry(tab) == ["Owen drafted it"]

    change_details(owen, id, roads_by("2090-03-12"))
    expect newest_entry(tab) == [
      "Owen changed its topic and date",
      "The topic was Bins and recycling, and became Roads and transport.",
      "It had no “needed by” date, and was given 12 March 2090.",
    ]

    change_details(owen, id, roads_by("2090-03-19"))
    expect newest_entry(tab) == [
      "Owen changed its date",
      "The “needed by” date was 12 March 2090, and became 19 March 2090.",
    ]

    translator().send(Server.translating.confirm(id, confirmation(0, 1, pair("Llun", "Monday"))))
    expect newest_entry(tab) == ["Tesni confirmed that both agree"]
    elin.send(Server.publishing.publish(decision(elin, id)))
    expect newest_entry(tab)
      == ["Elin published it", "The “needed by” date, 19 March 2090, was cleared."]
    expect tab.count(css(".history li")) == 5

    visitor = anonymous()
    expect not visitor.post_call(Server.noticeboard.get(id)).contains("2090")
    expect not visitor.post_call(Server.noticeboard.list("", none, 1)).contains("2090")
  })
}

test "an entry gives a date that was removed, or a topic alone" {
  play(() => {
    owen = officer()
    id = drafted(owen)
    tab = owen.open_tab("/board/{id}")
    change_details(owen, id, roads_by("2027-03-12"))
    change_details(owen, id, Details { ..roads_by("2027-03-12"), topic: :care })
    expect newest_entry(tab) == [
      "Owen changed its topic",
      "The topic was Roads and transport, and became Health and care.",
    ]

    change_details(owen, id, Details { topic: :care })
    expect newest_entry(tab)
      == ["Owen changed its date", "The “needed by” date, 12 March 2027, was cleared."]
  })
}
