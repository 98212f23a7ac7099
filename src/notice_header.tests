// What a notice's screen says of its topic, when that isn't the one that visitors see.
import calls { Edit }
import test_tabs { BrowserTab, css }
import server/scenarios { TestClient, anonymous, wait }
import ../share/topics { Topic }
import ../share/wording { Language, Pair, Wording }
import ./detail
import ./drafting
import ./helpers/accounts { editor, officer, signed_in, translator }
import ./helpers/notices {
  agreed, change_day, change_details, confirmation, decision, pair, published,
}
import ./helpers/screens { marked }
import ./main { play }
import ./notice { Confirmation, Details }
import ./noticeboard
import ./publishing
import ./translating

with scenarios, test_tabs

const both_topics = "Visitors see it under Bins and recycling. It will go under Roads and transport with the next Publish."

const only_topic = "Only the topic is changing for visitors."

fn topic_marks(tab: BrowserTab) -> List<Text> { tab.texts(css(".topic-change span")) }

// Leaves the latest wording showing.
fn topic_on_public_tab(tab: BrowserTab) -> List<Text> {
  tab.click(css("[role=tab]", text: "On the public page"))
  named = tab.texts(css("[role=tabpanel] .public-topic"))
  tab.click("Latest wording")
  named
}

fn found_under(topic: Topic) -> Int {
  anonymous().send(Server.noticeboard.list("", topic, 1)).total
}

test "a new topic is named beside the public one until it's published" {
  play(() => {
    (owen, elin) = (officer(), editor())
    id = published(owen, translator(), elin)
    change_details(owen, id, Details { topic: :roads })
    tab = elin.open_tab("/board/{id}")
    expect not tab.has_text(css(".facts"), "Roads and transport")
    expect topic_marks(tab) == [both_topics, only_topic]
    expect topic_on_public_tab(tab) == ["Topic: Bins and recycling"]
    expect (found_under(:waste), found_under(:roads)) == (1, 0)

    tab.click("Publish this revision")
    expect topic_marks(tab) == [] and tab.has_text(css(".facts"), "Roads and transport")
    expect topic_on_public_tab(tab) == ["Topic: Roads and transport"]
    expect (found_under(:waste), found_under(:roads)) == (0, 1)
  })
}

test "both topics are named while a job is open, and then beside the marked wording" {
  play(() => {
    (owen, tesni, elin) = (officer(), translator(), editor())
    id = published(owen, tesni, elin)
    change_details(owen, id, Details { topic: :roads })
    change_day(owen, id, :english, "Monday", "Friday")
    tab = elin.open_tab("/board/{id}")
    expect topic_marks(tab) == [both_topics]
    expect topic_marks(tesni.open_tab("/board/{id}/job")) == [both_topics]

    tesni.send(Server.translating.confirm(id, confirmation(1, 2, pair("Gwener", "Friday"))))
    wait(2s)
    expect topic_marks(tab) == [both_topics]
    expect marked(tab, "english") == (["Monday"], ["Friday"])
  })
}

test "a topic that's changed back isn't marked, and both changes are in the history" {
  play(() => {
    owen = officer()
    id = published(owen, translator(), editor())
    for topic in [Topic.roads, Topic.waste] { change_details(owen, id, Details { topic }) }
    tab = owen.open_tab("/board/{id}")
    expect tab.texts(css(".banner strong")) == ["Published"] and topic_marks(tab) == []
    expect tab.texts(css(".details-change")) == [
      "The topic was Roads and transport, and became Bins and recycling.",
      "The topic was Bins and recycling, and became Roads and transport.",
    ]
  })
}

test "a notice that isn't public gets no mark when its topic changes" {
  play(() => {
    (owen, elin) = (officer(), editor())
    id = agreed(owen, translator())
    if each(false, true) {
      elin.send(Server.publishing.publish(decision(elin, id)))
      elin.send(Server.publishing.take_down(decision(elin, id)))
    }

    change_details(owen, id, Details { topic: :roads })
    tab = elin.open_tab("/board/{id}")
    expect topic_marks(tab) == [] and tab.has_text(css(".facts"), "Roads and transport")
  })
}

// ## Any run of work

table Subject | topic: Topic | label: Str {
  bins        | :waste       | "Bins and recycling"
  roads       | :roads       | "Roads and transport"
  housing     | :housing     | "Housing"
}

fn label_of(topic: Topic) -> Str {
  Subject.all.first_where(it => it.topic == topic)?.label else ""
}

// Retitling a language twice puts it back as it was.
type Work = file_under(Subject) | retitle(Language) | confirm | publish | take_down
type Works = List<Work> where it.size <= 8

// The server refuses whatever doesn't fit the notice's stage.
fn Work.carry_out(self, admin: TestClient, id: Str) {
  shown = admin.send(Server.detail.get(id))
  pair = Pair { welsh: shown.texts.welsh else never, english: shown.texts.english else never }
  match self {
    :file_under(subject) => change_details(admin, id, Details { topic: subject.topic })
    :retitle(language) => {
      was = pair.wording(language)
      now = Wording { ..was, title: was.title.strip_suffix(" 2") else "{was.title} 2" }
      _ = admin.send(Server.drafting.revise(id, language, Edit.of(some(was), some(now))))
    }
    :confirm => {
      sent = Confirmation { opened: shown.versions, pair, reconciliation: "Both." }
      _ = admin.post_call(Server.translating.confirm(id, sent))
    }
    :publish => _ = admin.post_call(Server.publishing.publish(decision(admin, id)))
    :take_down => _ = admin.post_call(Server.publishing.take_down(decision(admin, id)))
  }
}

test "a notice's screen shows just what Publish would change for visitors" (works: Works) {
  set_time_limit(2m)
  play(() => {
    admin = signed_in("admin")
    id = published(admin, admin, admin)
    tab = admin.open_tab("/board/{id}")
    for work in works {
      work.carry_out(admin, id)
      wait(2s)
      up = anonymous().send(Server.noticeboard.list("", none, 1)).notices.first() else {
        expect topic_marks(tab) == []
        continue
      }

      next = admin.send(Server.detail.get(id))
      (now_under, next_under) = (label_of(up.topic), label_of(next.details.topic))
      expect tab.has_text(css(".facts"), now_under)
      expect topic_on_public_tab(tab) == ["Topic: {now_under}"]

      var expected = List<Text>()
      if now_under != next_under {
        expected.push(
          "Visitors see it under {now_under}. It will go under {next_under} with the next Publish."
        )
      }

      if tab.is_visible("Publish this revision") {
        reworded = Language.all.filter(it => next.texts.wording(it) != up.pair.wording(it))
        expect Language.all.filter(it => marked(tab, it.name) != ([], [])) == reworded
        if reworded.is_empty() { expected.push(only_topic) }
      }

      expect topic_marks(tab) == expected
    }
  })
}
