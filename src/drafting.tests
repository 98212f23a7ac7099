import test_tabs { css }
import time
import server/scenarios { anonymous, wait }
import ./detail
import ./helpers { change_day, drafted, editor, english, officer }
import ./main { play }
import ./people { invited }

test "a notice can be drafted in either language, but not by a visitor" with scenarios, test_tabs {
  play(() => {
    (owen, bins) = (invited("owen").0, Wording { title: "Bins", body: "On Monday." })
    _ = owen.send(Server.drafting.draft(:english, bins, Details {}))
    _ = owen.send(
      Server.drafting.draft(:welsh, Wording { title: "Ffyrdd", body: "Ar gau." }, Details {})
    )
    expect anonymous().send(Server.drafting.draft(:english, bins, Details {})) fails e
      and e.kind is :signed_out
    expect owen.open_tab("/board").texts(css("h3")) == ["Bins", "Ffyrdd"]
  })
}

test "an edit doesn't overwrite one that its author hasn't seen" with scenarios {
  play(() => {
    (owen, elin) = (officer(), editor())
    id = drafted(owen)
    change_day(owen, id, :english, "Monday", "Tuesday")
    expect change_day(elin, id, :english, "Monday", "Friday") fails e
      and e.code == "changed_elsewhere"
    change_day(elin, id, :english, "Tuesday", "Friday")
  })
}

// A scene starts on 2027-03-01.
test "a notice can't be needed by a day that has passed, but a late one's topic can change"
    with scenarios {
  play(() => {
    owen = officer()
    yesterday = Details { needed_by: time.Date.parse("2027-02-28") }
    today = Details { needed_by: time.Date.parse("2027-03-01") }
    expect owen.send(Server.drafting.draft(:english, english("Monday"), yesterday)) fails e
      and e.message == "That date has already passed."
    id = owen.send(Server.drafting.draft(:english, english("Monday"), today))
    expect owen.send(Server.drafting.set_details(id, Edit.of(today, yesterday))) fails e
      and e.message == "That date has already passed."

    wait(48h)
    roads = Details { ..today, topic: :roads }
    _ = owen.send(Server.drafting.set_details(id, Edit.of(today, roads)))
    expect owen.send(Server.detail.get(id)).details == roads
  })
}
