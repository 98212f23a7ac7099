import test_tabs { css, open_blank_tab, open_tab }
import time
import server/scenarios { wait }
import ./helpers { change_details }
import ./main { play }
import ./notice { Details }
import ./sample { reword }

with scenarios, test_tabs

test "a visitor switches to Welsh and back, and keeps their search and both texts" {
  play(() => {
    _ = sample.week()
    tab = open_tab("/?search=pwll")
    tab.click("Cymraeg")
    expect tab.is_visible("1 hysbysiad") and tab.is_visible("Cyhoeddwyd 1 Mawrth 2027")
    expect tab.texts(css("article h2"))
      == ["Oriau agor y pwll nofio", "Swimming pool opening hours"]
    tab.click("English")
    expect tab.is_visible("1 notice")
  })
}

test "a browser that's set to Welsh gets Welsh at once" {
  play(() => {
    tab = open_blank_tab()
    tab.set_language("cy")
    tab.visit("/")
    expect tab.is_visible("Does dim hysbysiadau ar hyn o bryd.")
  })
}

test "a translator who works in Welsh is refused in Welsh" {
  play(() => {
    week = sample.week()
    tab = week.tesni.open_tab("/board/{week.bridge}/job?lang=cy")
    reword(week.owen, week.bridge, :english, "Chapel", "Church")
    wait(2s)
    tab.click("Cadarnhau bod y ddwy'n cyfateb")
    expect tab.screen().contains("felly ni chadarnhawyd dim")
  })
}

test "a change of topic and date is told in Welsh" {
  play(() => {
    week = sample.week()
    details = Details { topic: :housing, needed_by: time.Date.parse("2090-03-12") }
    change_details(week.owen, week.bridge, details)
    tab = week.elin.open_tab("/board/{week.bridge}?lang=cy")
    expect tab.has_text(css(".topic-change"), "Bydd yn mynd o dan ‘Tai’")
    expect tab.texts(css(".details-change")) == [
      "Newidiwyd y pwnc o ‘Ffyrdd a thrafnidiaeth’ i ‘Tai’.",
      "Nid oedd dyddiad ‘angen erbyn’, a gosodwyd 12 Mawrth 2090.",
    ]
  })
}

test "a notice is scheduled in Welsh, and refused in Welsh" {
  play(() => {
    week = sample.week()
    tab = week.elin.open_tab("/board/{week.bins}?lang=cy")
    tab.click("Amserlennu")
    tab.type("Mynd i fyny (amser y DU)", "2027-03-28T01:30")
    tab.click("Cadw'r amserlen")
    expect tab.screen().contains("Mae'r clociau'n mynd ymlaen")
    tab.type("Mynd i fyny (amser y DU)", "2027-03-28T02:30")
    tab.click("Cadw'r amserlen")
    expect tab.texts(css(".banner strong, .set-times p, .times-change")) == [
      "Wedi'i amserlennu",
      "Yn mynd i fyny am 02:30 ar 28 Mawrth",
      "Nid oedd amser i fynd i fyny, a gosodwyd 02:30 ar 28 Mawrth 2027.",
    ]

    tab.click("Cyhoeddi")
    expect tab.is_visible("Cyhoeddi hwn cyn 02:30 ar 28 Mawrth?")
    expect tab.texts(css("dialog button")) == ["Glynu wrth yr amserlen", "Cyhoeddi nawr"]
  })
}

test "a notice is copied in Welsh" {
  play(() => {
    week = sample.week()
    tab = week.tesni.open_tab("/board/{week.bins}?lang=cy")
    tab.click("Copïo")
    expect tab.is_visible("Mae copi wedi'i wneud.")
    expect tab.texts(css(".history :is(.event, a)"))
      == ["Copïwyd o hysbysiad arall gan Tesni Rhys", "Gweld y gwreiddiol"]
  })
}
