import test_tabs { css }
import server/scenarios { anonymous }
import ./account { joined }
import ./main { play }

test "a notice can be drafted in either language, but not by a visitor" with scenarios, test_tabs {
  play(() => {
    (owen, bins) = (joined("owen"), Wording { title: "Bins", body: "On Monday." })
    _ = owen.send(Server.drafting.draft(:english, bins))
    _ = owen.send(Server.drafting.draft(:welsh, Wording { title: "Ffyrdd", body: "Ar gau." }))
    expect anonymous().send(Server.drafting.draft(:english, bins)) fails e and e.kind is :signed_out
    expect owen.open_tab("/").texts(css("li")) == ["Bins", "Ffyrdd"]
  })
}
