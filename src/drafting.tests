import test_tabs { css }
import server/scenarios { anonymous }
import ./helpers { change_day, drafted, editor, officer }
import ./main { play }
import ./people { invited }

test "a notice can be drafted in either language, but not by a visitor" with scenarios, test_tabs {
  play(() => {
    (owen, bins) = (invited("owen").0, Wording { title: "Bins", body: "On Monday." })
    _ = owen.send(Server.drafting.draft(:english, bins))
    _ = owen.send(Server.drafting.draft(:welsh, Wording { title: "Ffyrdd", body: "Ar gau." }))
    expect anonymous().send(Server.drafting.draft(:english, bins)) fails e and e.kind is :signed_out
    expect owen.open_tab("/").texts(css("li")) == ["Bins", "Ffyrdd"]
  })
}

test "an edit doesn't overwrite one that its author hasn't seen" with scenarios {
  play(() => {
    (owen, elin) = (officer(), editor())
    id = drafted(owen)
    change_day(owen, id, :english, "Monday", "Tuesday")
    expect change_day(elin, id, :english, "Monday", "Friday") fails e
      and e.code == "changed_elsewhere"
    change_day(elin, id, :english, "Tuesday", "Friday")
  })
}
