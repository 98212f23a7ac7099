import test_tabs { BrowserTab, css, open_tab }
import server/scenarios { becomes_true, wait }
import ./drafting
import ./helpers/accounts { editor, officer, sign_in_by_form, translator }
import ./helpers/notices {
  agreed, change_day, confirmation, decision, drafted, pair, published, reword,
}
import ./helpers/sample
import ./helpers/screens { marked }
import ./main { play }
import ./publishing
import ./translating

with scenarios, test_tabs

test "a job shows all that has changed since the agreement, and not just the latest edit" {
  play(() => {
    week = sample.week()
    reword(week.elin, week.bridge, :english, "Chapel", "Church")
    tab = week.owen.open_tab("/board/{week.bridge}")
    expect tab.texts(css(".banner strong")) == ["English → Welsh"]
    expect tab.has_text(
      css(".banner"),
      "Tesni Rhys has the job. Visitors still see the last published pair.",
    )
    expect marked(tab, "english") == (["12", "is", "Chapel"], ["19", "and road are", "Church"])
    expect marked(tab, "welsh") == ([], [])

    tab.click(each("Last agreed", css("[role=tab]", text: "On the public page")))
    expect tab.screen().contains("until 12 March while the wall is repaired")
  })
}

test "a notice that's edited on both sides is flagged, and shows both sets of changes" {
  play(() => {
    week = sample.week()
    tab = week.owen.open_tab("/board/{week.pool}")
    expect tab.texts(css(".banner strong")) == ["Edited on both sides"]
    expect marked(tab, "welsh") == (["3"], ["4"]) and marked(tab, "english") == (["7"], ["6"])
  })
}

test "a revision is compared with the published pair once it's agreed, and an edit with that agreement" {
  play(() => {
    (owen, tesni) = (officer(), translator())
    id = published(owen, tesni, editor())
    change_day(owen, id, :welsh, "Llun", "Iau")
    tesni.send(Server.translating.confirm(id, confirmation(2, 1, pair("Iau", "Thursday"))))
    tab = owen.open_tab("/board/{id}")
    expect tab.texts(css(".pane small"))
      == ["Changes since it was published", "Changes since it was published"]
    expect marked(tab, "english") == (["Monday"], ["Thursday"])

    change_day(owen, id, :english, "Thursday", "Friday")
    expect becomes_true(5s, () => marked(tab, "english") == (["Thursday"], ["Friday"]))
    expect marked(tab, "welsh") == ([], [])

    tab.click("Last agreed")
    expect tab.is_visible("Bins go out on Thursday.")
      and not tab.is_visible("Bins go out on Monday.")
    tab.click(css("[role=tab]", text: "On the public page"))
    expect tab.is_visible("Bins go out on Monday.")
      and not tab.is_visible("Bins go out on Thursday.")
  })
}

test "an edit that was undone still has its job, and says why nothing is marked" {
  play(() => {
    owen = officer()
    id = agreed(owen, translator())
    change_day(owen, id, :welsh, "Llun", "Iau")
    change_day(owen, id, :welsh, "Iau", "Llun")
    tab = owen.open_tab("/board/{id}")
    expect tab.texts(css(".banner strong")) == ["Welsh → English"]
    expect tab.has_text(css(".pane.welsh"), "This was edited, and then put back as it was.")
  })
}

test "a comment goes at the top of the history, once, whatever the network does" {
  play(() => {
    owen = officer()
    tab = owen.open_tab("/board/{agreed(owen, translator())}")
    tab.type("Your comment", "Thank you")
    tab.set_network(each(:ok, :lost_request(1), :lost_reply(1)))
    tab.click("Add comment")
    expect becomes_true(45s, () => tab.value("Your comment") == "")
    expect tab.texts(css(".history .event"))
      == ["Owen commented", "Tesni confirmed that both agree", "Owen drafted it"]
    expect tab.texts(css("blockquote")) == ["Thank you"]
  })
}

test "a comment whose reply is lost isn't offered again after a reload" {
  play(() => {
    owen = officer()
    tab = owen.open_tab("/board/{drafted(owen)}")
    tab.type("Your comment", "Thank you")
    tab.set_network(:lost_reply(1))
    tab.click("Add comment")
    tab.reload()
    wait(45s)
    expect tab.value("Your comment") == "" and tab.texts(css("blockquote")) == ["Thank you"]
  })
}

test "a comment that's being typed on a job's screen outlasts the confirmation" {
  play(() => {
    tab = translator().open_tab("/board/{drafted(officer())}/job")
    tab.type("Your comment", "Is it Monday?")
    tab.type("Welsh title", "Biniau")
    tab.type("Welsh text", "Biniau allan ddydd Llun.")
    tab.click("Confirm that both agree")
    expect tab.is_visible("Ready to publish") and tab.value("Your comment") == "Is it Monday?"
  })
}

const unsent = "Check the bus route."

test "an unsent comment is back after a reload, and is gone for good once it's discarded" {
  play(() => {
    owen = officer()
    tab = owen.open_tab("/board/{drafted(owen)}")
    tab.type("Your comment", unsent)
    tab.reload()
    expect tab.value("Your comment") == unsent and tab.screen().contains("You typed this earlier")
    tab.click("Discard")
    expect tab.value("Your comment") == ""
    tab.reload()
    expect tab.value("Your comment") == ""
    expect tab.texts(css(".history .event")) == ["Owen drafted it"]
  })
}

test "an unsent comment isn't shown to the next person who signs in on that browser" {
  play(() => {
    (id, _) = (drafted(officer()), editor())
    tab = open_tab("/board/{id}")
    sign_in_by_form(tab, "owen", "a-password")
    tab.type("Your comment", unsent)
    if each(false, true) { tab.reload() }
    tab.click("Sign out")
    tab.visit("/board/{id}")
    sign_in_by_form(tab, "elin", "a-password")
    expect tab.has_text(css(".me"), "Elin")
    expect tab.value("Your comment") == "" and not tab.screen().contains(unsent)
  })
}

fn chosen_tab(tab: BrowserTab) -> Text { tab.texts(css("[role=tab][aria-selected=true]")).join("") }

test "a saved edit stays on the screen, for someone who earlier looked at the last agreement" {
  play(() => {
    (owen, tesni) = (officer(), translator())
    id = agreed(owen, tesni)
    change_day(owen, id, :english, "Monday", "Tuesday")
    tab = owen.open_tab("/board/{id}")
    tab.click("Last agreed")
    tesni.send(Server.translating.confirm(id, confirmation(1, 2, pair("Mawrth", "Tuesday"))))
    wait(2s)
    tab.click("Edit the English")
    tab.type("English text", "Bins go out on Friday.")
    tab.click("Save")
    expect chosen_tab(tab) == "Latest wording" and tab.is_visible(css(".pane ins", text: "Friday"))
  })
}

test "the tab of a notice's versions changes only when the reader picks one, or theirs goes" {
  (picked_at, picked) = (each(0..4), each("Last agreed", "On the public page"))
  play(() => {
    (owen, tesni, elin) = (officer(), translator(), editor())
    id = published(owen, tesni, elin)
    tab = owen.open_tab("/board/{id}")
    var expected = "Latest wording"
    for step in 0..6 {
      match step {
        0 => change_day(owen, id, :english, "Monday", "Tuesday")
        1 => change_day(owen, id, :english, "Tuesday", "Friday")
        2 => elin.send(Server.publishing.take_down(decision(elin, id)))
        3 => tesni.send(
          Server.translating.confirm(id, confirmation(1, 3, pair("Gwener", "Friday")))
        )
        4 => elin.send(Server.publishing.publish(decision(elin, id)))
        else => change_day(owen, id, :welsh, "Gwener", "Sul")
      }

      wait(2s)
      offered = tab.texts(css("[role=tab]"))
      if not offered.has(expected) { expected = "Latest wording" }
      expect chosen_tab(tab) == expected
      if step == picked_at and offered.has(picked) {
        tab.click(css("[role=tab]", text: picked))
        expected = picked
      }
    }
  })
}

test "a long history comes fifty entries at a time, and all of it can be read" {
  play(() => {
    owen = officer()
    id = drafted(owen)
    for number in 1..=104 { owen.send(Server.drafting.comment(id, "{number}")) }
    tab = owen.open_tab("/board/{id}")
    expect tab.texts(css("blockquote")) == counting_down(104, 55)
    expect not tab.is_visible("Newer entries")
    tab.click("Older entries")
    expect tab.texts(css("blockquote")) == counting_down(54, 5)
    tab.click("Older entries")
    expect tab.texts(css("blockquote")) == counting_down(4, 1)
    expect tab.is_visible("Owen drafted it") and not tab.is_visible("Older entries")
    tab.click("Newer entries")
    expect tab.texts(css("blockquote")) == counting_down(54, 5)

    tab.type("Your comment", "105")
    tab.click("Add comment")
    expect tab.texts(css("blockquote")) == counting_down(105, 56)
  })
}

fn counting_down(from: Int, to: Int) -> List<Text> {
  List.filled_by(from - to + 1, i => "{from - i}")
}
