import test_tabs { css, open_blank_tab, open_tab }
import server/scenarios { wait }
import ./main { play }
import ./sample { reword }

with scenarios, test_tabs

test "a visitor switches to Welsh and back, and keeps their search and both texts" {
  play(() => {
    _ = sample.week()
    tab = open_tab("/?search=pwll")
    tab.click("Cymraeg")
    expect tab.is_visible("1 hysbysiad") and tab.is_visible("Cyhoeddwyd 1 Mawrth 2027")
    expect tab.texts(css("article h2"))
      == ["Oriau agor y pwll nofio", "Swimming pool opening hours"]
    tab.click("English")
    expect tab.is_visible("1 notice")
  })
}

test "a browser that's set to Welsh gets Welsh at once" {
  play(() => {
    tab = open_blank_tab()
    tab.set_language("cy")
    tab.visit("/")
    expect tab.is_visible("Does dim hysbysiadau ar hyn o bryd.")
  })
}

test "a translator who works in Welsh is refused in Welsh" {
  play(() => {
    week = sample.week()
    tab = week.tesni.open_tab("/board/{week.bridge}/job?lang=cy")
    reword(week.owen, week.bridge, :english, "Chapel", "Church")
    wait(2s)
    tab.click("Cadarnhau bod y ddwy'n cyfateb")
    expect tab.screen().contains("felly ni chadarnhawyd dim")
  })
}
