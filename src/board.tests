import test_tabs { BrowserTab, css, open_blank_tab }
import server/scenarios { becomes_true, wait }
import ../share/wording { Wording }
import ./helpers/accounts { officer, sign_in_by_form, translator }
import ./helpers/notices {
  change_details, come_down_at, confirm_with, decision, drafted, drafting_in, english, schedule,
  wait_until,
}
import ./helpers/sample
import ./helpers/screens { newest_entry, texts_at }
import ./main { play }
import ./notice { Details }
import ./publishing

with scenarios, test_tabs

fn lane(tab: BrowserTab, name: Str) -> List<Text> { tab.texts(css(".lane.{name} h3")) }

test "each notice that's waiting is in the lane for its job" {
  play(() => {
    tab = sample.week().tesni.open_tab("/board")
    expect tab.is_visible("5 notices are waiting.")
    expect tab.texts(css(".lane h2"))
      == ["To reconcile", "Into Welsh", "Into English", "Ready to publish", "Scheduled"]
    expect tab.texts(css(".lane .count")) == ["1", "2", "1", "1", "0"]
    expect tab.texts(css(".badge.warning")) == ["Edited on both sides"]
    expect tab.texts(css(".into_welsh .language-mark")) == ["en", "cy"]
    expect tab.texts(css(".into_english .language-mark")) == ["cy", "en"]
    expect tab.count(css(".ready .badge")) == 0
    expect lane(tab, "reconcile") == ["Oriau agor y pwll nofio"]
    expect lane(tab, "into_welsh")
      == ["Apply for a nursery place", "Temporary closure of Mill Bridge"]
    expect lane(tab, "into_english") == ["Amser stori yn y llyfrgell"]
    expect lane(tab, "ready") == ["Casgliadau biniau dros y Pasg"]
    expect tab.texts(css(".into_welsh .badge"))
      == ["Overdue since 2 March", "Revision", "With Tesni Rhys"]
    expect tab.texts(css(".into_welsh footer div"))
      == ["Owen Pritchard drafted it", "Tesni Rhys took the job"]
    expect tab.texts(css(".into_welsh time")) == ["1 March at 09:00", "today at 08:00"]
  })
}

test "Only mine has what someone drafted, and the jobs that they've taken" {
  play(() => {
    week = sample.week()
    (tesni, elin) = (week.tesni.open_tab("/board"), week.elin.open_tab("/board?mine=true"))
    tesni.click("Only mine")
    expect tesni.texts(css("h3")) == ["Temporary closure of Mill Bridge"]
    expect elin.texts(css("h3")) == ["Amser stori yn y llyfrgell"]
    expect elin.is_visible("1 notice is waiting.")
  })
}

test "a translator takes over a colleague's job, and its card is then theirs alone" {
  play(() => {
    (week, tomos) = (sample.week(), translator(name: "Tomos"))
    tab = tomos.open_tab("/board/{week.bridge}")
    tab.click("Take over")
    expect tab.has_text(css(".banner"), "Tomos has the job.")
    expect tab.texts(css(".banner button")) == ["Give it back"]
    expect newest_entry(tab) == ["Tomos took the job"]

    tab.click("Board")
    tab.click("Only mine")
    expect tab.texts(css(".card :is(h3, .badge.primary)"))
      == ["Temporary closure of Mill Bridge", "With Tomos"]
    expect texts_at(week.tesni, "/board?mine=true", ".card") == []
  })
}

test "an open board gets new notices, soonest first, and sees their dates pass" {
  play(() => {
    owen = officer()
    tab = owen.open_tab("/board")
    expect tab.is_visible("Nothing is waiting.")
    for day in ["none", "2027-03-09", "2027-03-01"] {
      wording = Wording { ..english("Monday"), title: "{day}" }
      _ = owen.send(drafting_in(:english, wording, Details { needed_by: time.Date.parse(day) }))
    }

    expect becomes_true(5s, () => lane(tab, "into_welsh") == ["2027-03-01", "2027-03-09", "none"])
    expect tab.texts(css(".badge")) == ["Needed today", "Needed by 9 March"]
    wait(16h)
    expect tab.texts(css(".badge")) == ["Overdue since 1 March", "Needed by 9 March"]
  })
}

test "times are by the council's clocks in summer too, wherever the reader is" {
  play(() => {
    wait(24h * 121 + 14h + 30m)  // It's 23:30 on 30 June in UTC.
    _ = drafted(officer())
    wait(48h)
    tab = open_blank_tab()
    tab.set_time_zone("America/New_York")
    tab.visit("/board")
    sign_in_by_form(tab, "owen", "a-password")
    tab.click("Cymraeg")
    expect tab.texts(css("time")) == ["1 Gorffennaf am 00:30"]
  })
}

fn english_titles(tab: BrowserTab) -> List<Text> { tab.texts(css("td [lang=en]")) }

test "All notices has what has left the board too, and can be searched, filtered and sorted" {
  play(() => {
    week = sample.week()
    week.elin.send(Server.publishing.archive(decision(week.elin, week.bins)))
    expect lane(week.owen.open_tab("/board"), "ready").is_empty()
    tab = week.owen.open_tab("/all")
    expect tab.texts(css("td .badge")) == [
      "Archived",
      "Welsh → English",
      "Edited on both sides",
      "English → Welsh",
      "English → Welsh",
      "Published",
    ]

    tab.type("Search", "19 March")
    expect becomes_true(2s, () => english_titles(tab) == ["Temporary closure of Mill Bridge"])
    tab.visit("/all?filter=stage:into_welsh,stage:published&sort=english_title")
    expect english_titles(tab) == [
      "Apply for a nursery place",
      "Meeting of the Full Council",
      "Temporary closure of Mill Bridge",
    ]
    tab.visit("/all?filter=topic:leisure&sort=-welsh_title")
    expect tab.texts(css("td [lang=cy]"))
      == ["Oriau agor y pwll nofio", "Amser stori yn y llyfrgell"]
    tab.click("Oriau agor y pwll nofio")
    expect tab.address() == "/board/{week.pool}"
  })
}

test "All notices sorts by stage in the order of the board's lanes, and then what's published" {
  play(() => {
    expect texts_at(sample.week().owen, "/all?sort=stage", "td .badge") == [
      "Edited on both sides",
      "English → Welsh",
      "English → Welsh",
      "Welsh → English",
      "Ready to publish",
      "Published",
    ]
  })
}

test "the Scheduled lane has the soonest first, and All notices can show it or what has Ended" {
  play(() => {
    week = sample.week()
    confirm_with(week.tesni, week.bridge, "12 Mawrth", "19 Mawrth")
    change_details(week.owen, week.bins, Details { needed_by: time.Date.parse("2027-03-05") })
    schedule(week.elin, week.bins, "03-22T09:00", down: "04-03T18:00")
    schedule(week.elin, week.bridge, "03-10T07:00")
    come_down_at(week.elin, week.pool, "03-31T00:00")
    come_down_at(week.elin, week.meeting, "03-03T10:00")
    wait_until("03-03T10:01:00")

    tab = week.owen.open_tab("/board")
    expect lane(tab, "scheduled") == ["Cau Pont y Felin dros dro", "Casgliadau biniau dros y Pasg"]
    expect tab.texts(css(".scheduled .set-times p")) == [
      "Goes up at 07:00 on 10 March",
      "Goes up at 09:00 on 22 March",
      "Comes down at 18:00 on 3 April",
    ]
    expect tab.texts(css(".reconcile .set-times p")) == ["Comes down at 00:00 on 31 March"]
    expect tab.count(css(".card")) == 5

    tab.visit("/all?filter=stage:scheduled&sort=english_title")
    expect english_titles(tab)
      == ["Bin collections over Easter", "Temporary closure of Mill Bridge"]
    expect tab.count(css("td .set-times p")) == 3
    tab.visit("/all?filter=stage:ended")
    expect english_titles(tab) == ["Meeting of the Full Council"]
    expect tab.texts(css("td .badge")) == ["Ended"]
  })
}
