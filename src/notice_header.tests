// What a notice's screen says of its topic, when that isn't the one that visitors see.
import test_tabs { BrowserTab, css }
import server/scenarios { anonymous, wait }
import ../share/topics { Topic }
import ./helpers {
  agreed, change_day, change_details, confirmation, decision, editor, officer, pair, published,
  translator,
}
import ./main { play }
import ./notice { Details }
import ./notice_screen { marked }
import ./noticeboard
import ./publishing
import ./translating

with scenarios, test_tabs

const both_topics = "Visitors see it under Bins and recycling. It will go under Roads and transport with the next Publish."

const only_topic = "Only the topic is changing for visitors."

fn topic_marks(tab: BrowserTab) -> List<Text> { tab.texts(css(".topic-change span")) }

// Leaves the latest wording showing.
fn topic_on_public_tab(tab: BrowserTab) -> List<Text> {
  tab.click(css("[role=tab]", text: "On the public page"))
  named = tab.texts(css("[role=tabpanel] .public-topic"))
  tab.click("Latest wording")
  named
}

fn found_under(topic: Topic) -> Int {
  anonymous().send(Server.noticeboard.list("", topic, 1)).total
}

test "a new topic is named beside the public one until it's published" {
  play(() => {
    (owen, elin) = (officer(), editor())
    id = published(owen, translator(), elin)
    change_details(owen, id, Details { topic: :roads })
    tab = elin.open_tab("/board/{id}")
    expect not tab.has_text(css(".facts"), "Roads and transport")
    expect topic_marks(tab) == [both_topics, only_topic]
    expect topic_on_public_tab(tab) == ["Topic: Bins and recycling"]
    expect (found_under(:waste), found_under(:roads)) == (1, 0)

    tab.click("Publish this revision")
    expect topic_marks(tab) == [] and tab.has_text(css(".facts"), "Roads and transport")
    expect topic_on_public_tab(tab) == ["Topic: Roads and transport"]
    expect (found_under(:waste), found_under(:roads)) == (0, 1)
  })
}

test "both topics are named while a job is open, and then beside the marked wording" {
  play(() => {
    (owen, tesni, elin) = (officer(), translator(), editor())
    id = published(owen, tesni, elin)
    change_details(owen, id, Details { topic: :roads })
    change_day(owen, id, :english, "Monday", "Friday")
    tab = elin.open_tab("/board/{id}")
    expect topic_marks(tab) == [both_topics]
    expect topic_marks(tesni.open_tab("/board/{id}/job")) == [both_topics]

    tesni.send(Server.translating.confirm(id, confirmation(1, 2, pair("Gwener", "Friday"))))
    wait(2s)
    expect topic_marks(tab) == [both_topics]
    expect marked(tab, "english") == (["Monday"], ["Friday"])
  })
}

test "a topic that's changed back isn't marked, and both changes are in the history" {
  play(() => {
    owen = officer()
    id = published(owen, translator(), editor())
    for topic in [Topic.roads, Topic.waste] { change_details(owen, id, Details { topic }) }
    tab = owen.open_tab("/board/{id}")
    expect tab.texts(css(".banner strong")) == ["Published"] and topic_marks(tab) == []
    expect tab.texts(css(".history .event")).count(it => it.contains("changed its topic")) == 2
  })
}

test "a notice that isn't public gets no mark when its topic changes" {
  play(() => {
    (owen, elin) = (officer(), editor())
    id = agreed(owen, translator())
    if each(false, true) {
      elin.send(Server.publishing.publish(decision(elin, id)))
      elin.send(Server.publishing.take_down(decision(elin, id)))
    }

    change_details(owen, id, Details { topic: :roads })
    tab = elin.open_tab("/board/{id}")
    expect topic_marks(tab) == [] and tab.has_text(css(".facts"), "Roads and transport")
  })
}
