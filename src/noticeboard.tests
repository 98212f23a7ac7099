import test_tabs { BrowserTab, css, open_tab }
import server/scenarios { anonymous, wait }
import ./helpers/accounts { editor, officer, translator }
import ./helpers/notices { change_day, confirmation, decision, drafted, pair, published }
import ./helpers/sample
import ./main { play }
import ./publishing
import ./translating

with scenarios, test_tabs

fn titles(tab: BrowserTab) -> List<Text> { tab.texts(css("article [lang=en] h2")) }

test "visitors see the published pairs, newest first, and none of the work on them" {
  play(() => {
    week = sample.week()
    tab = open_tab("/")
    expect titles(tab) == [
      "Meeting of the Full Council",
      "Swimming pool opening hours",
      "Temporary closure of Mill Bridge",
    ]
    expect tab.is_visible("3 notices")
    expect tab.texts(css("article:nth-of-type(2) p")) == [
      "Bydd y pwll yn agor am 7 y bore yn ystod yr wythnos. Mae tocyn plentyn yn costio £3.",
      "The pool will open at 7 in the morning on weekdays. A child's ticket costs £3.",
    ]

    tab.click("Cau Pont y Felin dros dro")
    expect tab.address() == "/notices/{week.bridge}" and tab.is_visible("Published 1 March 2027")
    expect tab.screen().contains("tan 12 Mawrth") and tab.screen().contains("until 12 March")
    for secret in ["19 March", "Tesni", "school bus", "Easter"] {
      expect not tab.received_text().contains(secret)
    }

    tab.visit("/notices/{week.bins}")
    expect tab.is_visible("There's no such notice.")
  })
}

test "a visitor searches either language and picks a topic, and can't find an unpublished word" {
  play(() => {
    _ = sample.week()
    tab = open_tab("/")
    tab.type("Search in Welsh or English", "mawrth")
    expect titles(tab) == ["Meeting of the Full Council", "Temporary closure of Mill Bridge"]
    tab.type("Topic", "roads")
    expect titles(tab) == ["Temporary closure of Mill Bridge"] and tab.is_visible("1 notice")
    tab.type("Search in Welsh or English", "19 March")
    expect tab.is_visible("No notices match that search.")
  })
}

test "a notice that's published again goes to the top, as an update" {
  play(() => {
    (owen, tesni, elin) = (officer(), translator(), editor())
    (first, second) = (published(owen, tesni, elin), published(owen, tesni, elin))
    wait(24h)
    change_day(owen, first, :english, "Monday", "Friday")
    tesni.send(Server.translating.confirm(first, confirmation(1, 2, pair("Gwener", "Friday"))))
    elin.send(Server.publishing.publish(decision(elin, first)))
    expect anonymous().send(Server.noticeboard.list("", none, 1)).notices.map(it => copy it.id)
      == [first, second]
    expect open_tab("/").texts(css("article header span"))
      == ["Updated 2 March 2027", "Published 1 March 2027"]
  })
}

test "the public list comes twenty at a time, and a page that isn't there gives the nearest" {
  play(() => {
    tab = open_tab("/")
    expect tab.is_visible("There are no notices at the moment.")
    (owen, tesni, elin) = (officer(), translator(), editor())
    oldest = published(owen, tesni, elin)
    for _ in 0..20 { _ = published(owen, tesni, elin) }
    tab.reload()
    expect titles(tab).size == 20
      and tab.is_visible("21 notices")
      and not tab.is_visible("Newer notices")
    tab.click("Older notices")
    expect titles(tab).size == 1 and not tab.is_visible("Older notices")
    expect anonymous().send(Server.noticeboard.list("", none, Int.max_value())).notices[0].id
      == oldest
    expect anonymous().send(Server.noticeboard.list("", none, -1)).notices.size == 20
  })
}

test "a notice's id, which is in its public address, doesn't show when it was drafted" {
  play(() => {
    owen = officer()
    ids = List.filled_by(12, _ => drafted(owen))
    expect ids != ids.sorted()

    // A time or a count would have digits that they all share.
    for at in 0..ids[0].size { expect ids.any(id => id[at] != ids[0][at]) }
  })
}
