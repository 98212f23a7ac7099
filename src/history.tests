import test_tabs { css }
import server/scenarios { anonymous }
import ./helpers/accounts { editor, officer, translator }
import ./helpers/notices {
  agreed, change_details, come_down_at, confirmation, decision, drafted, needed, pair, schedule,
}
import ./helpers/screens { newest_entry }
import ./main { play }
import ./notice { Details }
import ./noticeboard
import ./publishing
import ./translating

with scenarios, test_tabs

test "the history gives the old and the new topic and date, and the date that Publish cleared" {
  play(() => {
    (owen, elin) = (officer(), editor())
    id = drafted(owen)
    tab = owen.open_tab("/board/{id}")
    expect newest_entry(tab) == ["Owen drafted it"]

    change_details(owen, id, needed(:roads, "2090-03-12"))
    expect newest_entry(tab) == [
      "Owen changed its topic and date",
      "The topic was Bins and recycling, and became Roads and transport.",
      "It had no “needed by” date, and was given 12 March 2090.",
    ]

    change_details(owen, id, needed(:roads, "2090-03-19"))
    expect newest_entry(tab) == [
      "Owen changed its date",
      "The “needed by” date was 12 March 2090, and became 19 March 2090.",
    ]

    translator().send(Server.translating.confirm(id, confirmation(0, 1, pair("Llun", "Monday"))))
    expect newest_entry(tab) == ["Tesni confirmed that both agree"]
    elin.send(Server.publishing.publish(decision(elin, id)))
    expect newest_entry(tab)
      == ["Elin published it", "The “needed by” date, 19 March 2090, was cleared."]
    expect tab.count(css(".history li")) == 5

    visitor = anonymous()
    expect not visitor.post_call(Server.noticeboard.get(id)).contains("2090")
    expect not visitor.post_call(Server.noticeboard.list("", none, 1)).contains("2090")
  })
}

test "the history gives a date that was removed, or a topic alone" {
  play(() => {
    owen = officer()
    id = drafted(owen)
    tab = owen.open_tab("/board/{id}")
    change_details(owen, id, needed(:roads, "2027-03-12"))
    change_details(owen, id, needed(:care, "2027-03-12"))
    expect newest_entry(tab) == [
      "Owen changed its topic",
      "The topic was Roads and transport, and became Health and care.",
    ]

    change_details(owen, id, Details { topic: :care })
    expect newest_entry(tab)
      == ["Owen changed its date", "The “needed by” date, 12 March 2027, was cleared."]
  })
}

test "the history gives each time that's set, moved, cancelled or dropped" {
  play(() => {
    elin = editor()
    id = agreed(officer(), translator())
    tab = elin.open_tab("/board/{id}")
    schedule(elin, id, "03-22T09:00", down: "04-03T18:00")
    expect newest_entry(tab) == [
      "Elin scheduled it",
      "It had no time to go up, and was given 09:00 on 22 March 2027.",
      "It had no time to come down, and was given 18:00 on 3 April 2027.",
    ]

    schedule(elin, id, "03-23T09:30", down: "04-03T18:00")
    expect newest_entry(tab) == [
      "Elin scheduled it",
      "The time to go up was 09:00 on 22 March 2027, and became 09:30 on 23 March 2027.",
    ]

    come_down_at(elin, id, "04-04T18:00")
    expect newest_entry(tab) == [
      "Elin changed its time to come down",
      "The time to come down was 18:00 on 3 April 2027, and became 18:00 on 4 April 2027.",
    ]

    expect ["en-GB", "cy"].flat_map(
      language => elin.open_tab("/board?lang={language}").texts(css(".card footer div"))
    ) == ["Elin changed its time to come down", "Newidiodd Elin yr amser i ddod i lawr"]

    elin.send(Server.publishing.cancel_schedule(decision(elin, id)))
    expect newest_entry(tab) == [
      "Elin cancelled its schedule",
      "The time to go up, 09:30 on 23 March 2027, was cancelled.",
      "The time to come down, 18:00 on 4 April 2027, was dropped.",
    ]
  })
}
