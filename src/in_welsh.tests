import test_tabs { BrowserTab, css, open_blank_tab, open_tab }
import server/scenarios { wait }
import ./helpers/accounts { signed_in }
import ./helpers/notices { change_day, change_details, needed, published, reword }
import ./helpers/sample
import ./main { play }

with scenarios, test_tabs

test "a visitor switches to Welsh and back, and keeps their search and both texts" {
  play(() => {
    _ = sample.week()
    tab = open_tab("/?search=pwll")
    tab.click("Cymraeg")
    expect tab.is_visible("1 hysbysiad") and tab.is_visible("Cyhoeddwyd 1 Mawrth 2027")
    expect tab.texts(css("article h2"))
      == ["Oriau agor y pwll nofio", "Swimming pool opening hours"]
    tab.click("English")
    expect tab.is_visible("1 notice")
  })
}

// Each screen's address, and a field to type in. List any new screen here.
const screens: [(Str, Str)] = [
  ("/?topic=waste", "input[type=search]"),
  ("/notices/ID", ""),
  ("/forgot-password", "input"),
  ("/reset", "input"),
  ("/board?mine=true", ""),
  ("/all?sort=topic", "input[type=search]"),
  ("/draft", ""),
  ("/board/ID", "textarea"),
  ("/board/ID/job", "input.title"),
  ("/glossary", "input[name=welsh]"),
  ("/people", "input[name=email]"),
  ("/account", "input[name=old_password]"),
  ("/nowhere", ""),
]

// All of the address apart from the language, and all that's on the screen.
fn state_of(tab: BrowserTab) -> (List<Text>, Text?, Text?) {
  wait(2s)
  address = tab.address()
  (place, fragment) = address.cut('#')
  parts = place.replace("?", "&").split('&').list().map(it => Text(it))
  (
    parts.filter(it => not it.starts_with("lang=")).sorted(),
    fragment.map(it => Text(it)),
    tab.screen().cut('\n').1.map(it => Text(it)),
  )
}

test "on every screen, a change of language changes only the words" {
  set_time_limit(2m)
  (screen, field) = screens[each(0..screens.size)]
  play(() => {
    admin = signed_in("admin")
    id = published(admin, admin, admin)
    change_day(admin, id, :english, "Monday", "Friday")
    tab = admin.open_tab("{screen.replace("ID", id)}{each("", "#a-code")}")
    if field != "" { tab.type(css(field), "Bins") }
    before = state_of(tab)
    tab.click("Cymraeg")
    in_welsh = state_of(tab)
    expect (in_welsh.0, in_welsh.1) == (before.0, before.1) and in_welsh.2 != before.2
    tab.click("English")
    expect state_of(tab) == before
  })
}

test "a browser that's set to Welsh gets Welsh at once" {
  play(() => {
    tab = open_blank_tab()
    tab.set_language("cy")
    tab.visit("/")
    expect tab.is_visible("Does dim hysbysiadau ar hyn o bryd.")
  })
}

test "a translator who works in Welsh is refused in Welsh" {
  play(() => {
    week = sample.week()
    tab = week.tesni.open_tab("/board/{week.bridge}/job?lang=cy")
    reword(week.owen, week.bridge, :english, "Chapel", "Church")
    wait(2s)
    tab.click("Cadarnhau bod y ddwy'n cyfateb")
    expect tab.screen().contains("felly ni chadarnhawyd dim")
  })
}

test "a change of topic and date is told in Welsh" {
  play(() => {
    week = sample.week()
    details = needed(:housing, "2090-03-12")
    change_details(week.owen, week.bridge, details)
    tab = week.elin.open_tab("/board/{week.bridge}?lang=cy")
    expect tab.has_text(css(".topic-change"), "Bydd yn mynd o dan ‘Tai’")
    expect tab.texts(css(".details-change")) == [
      "Newidiwyd y pwnc o ‘Ffyrdd a thrafnidiaeth’ i ‘Tai’.",
      "Nid oedd dyddiad ‘angen erbyn’, a gosodwyd 12 Mawrth 2090.",
    ]
  })
}

test "a notice is scheduled in Welsh, and refused in Welsh" {
  play(() => {
    week = sample.week()
    tab = week.elin.open_tab("/board/{week.bins}?lang=cy")
    tab.click("Amserlennu")
    tab.type("Mynd i fyny (amser y DU)", "2027-03-28T01:30")
    tab.click("Cadw'r amserlen")
    expect tab.screen().contains("Mae'r clociau'n mynd ymlaen")
    tab.type("Mynd i fyny (amser y DU)", "2027-03-28T02:30")
    tab.click("Cadw'r amserlen")
    expect tab.texts(css(".banner strong, .set-times p, .times-change")) == [
      "Wedi'i amserlennu",
      "Yn mynd i fyny am 02:30 ar 28 Mawrth",
      "Nid oedd amser i fynd i fyny, a gosodwyd 02:30 ar 28 Mawrth 2027.",
    ]

    tab.click("Cyhoeddi")
    expect tab.is_visible("Cyhoeddi hwn cyn 02:30 ar 28 Mawrth?")
    expect tab.texts(css("dialog button")) == ["Glynu wrth yr amserlen", "Cyhoeddi nawr"]
  })
}

test "a notice is copied in Welsh" {
  play(() => {
    week = sample.week()
    tab = week.tesni.open_tab("/board/{week.bins}?lang=cy")
    tab.click("Copïo")
    expect tab.is_visible("Mae copi wedi'i wneud.")
    expect tab.texts(css(".history :is(.event, a)"))
      == ["Copïwyd o hysbysiad arall gan Tesni Rhys", "Gweld y gwreiddiol"]
  })
}
