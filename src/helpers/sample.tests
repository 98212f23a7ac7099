// Realistic notices: a week with one at every stage, or an office with just one. The week suits
// screenshots: stet eval src/main.stet 'sample.week().tesni.open_tab("/board").screenshot("board")'
import server/scenarios { TestClient, wait }
import ../../share/topics { Topic }
import ../../share/wording { Pair, Wording }
import ../drafting
import ../publishing
import ../translating
import ./accounts { editor, joined, officer, translator }
import ./notices {
  agreed, change_details, come_down_at, decision, drafting_in, needed, reword, wait_until,
}

// The staff, and the ids of the notices that have been agreed.
pub data Week {
  owen: TestClient,
  tesni: TestClient,
  elin: TestClient,
  bridge: Text,
  pool: Text,
  bins: Text,
  meeting: Text,
}

pub const bridge = Pair {
  welsh: Wording {
    title: "Cau Pont y Felin dros dro",
    body: "Bydd Pont y Felin ar gau i gerbydau o 8 Mawrth tan 12 Mawrth er mwyn atgyweirio'r wal.\n\nDilynwch y gwyriad ar hyd Stryd y Capel. Bydd y llwybr troed ar agor.",
  },
  english: Wording {
    title: "Temporary closure of Mill Bridge",
    body: "Mill Bridge will be closed to vehicles from 8 March until 12 March while the wall is repaired.\n\nFollow the diversion along Chapel Street. The footpath will stay open.",
  },
}

const pool = Pair {
  welsh: Wording {
    title: "Oriau agor y pwll nofio",
    body: "Bydd y pwll yn agor am 7 y bore yn ystod yr wythnos. Mae tocyn plentyn yn costio £3.",
  },
  english: Wording {
    title: "Swimming pool opening hours",
    body: "The pool will open at 7 in the morning on weekdays. A child's ticket costs £3.",
  },
}

pub const bins = Pair {
  welsh: Wording {
    title: "Casgliadau biniau dros y Pasg",
    body: "Ni fydd casgliadau ddydd Llun 29 Mawrth. Rhowch eich biniau allan ddiwrnod yn hwyrach yr wythnos honno.",
  },
  english: Wording {
    title: "Bin collections over Easter",
    body: "There will be no collections on Monday 29 March. Put your bins out a day later that week.",
  },
}

const meeting = Pair {
  welsh: Wording {
    title: "Cyfarfod o'r Cyngor Llawn",
    body: "Bydd y Cyngor yn cwrdd ar 18 Mawrth yn Neuadd y Sir i bennu'r gyllideb. Mae croeso i'r cyhoedd.",
  },
  english: Wording {
    title: "Meeting of the Full Council",
    body: "The Council will meet on 18 March at County Hall to set the budget. The public are welcome.",
  },
}

const library = Wording {
  title: "Amser stori yn y llyfrgell",
  body: "Dewch i wrando ar stori bob bore Sadwrn. Mae'r sesiynau am ddim.",
}

const places = Wording {
  title: "Apply for a nursery place",
  body: "Applications for September close on 26 March.",
}

// It ends on Wednesday 3 March.
pub fn week() -> Week {
  owen = joined("Owen Pritchard").0
  (tesni, elin) = (joined("Tesni Rhys", :translator).0, joined("Elin Morgan", :editor).0)
  ids = [(bridge, Topic.roads), (pool, Topic.leisure), (meeting, Topic.council)].map(
    ((both, topic)) => {
      id = agreed(owen, tesni, both: both, topic: topic)
      elin.send(Server.publishing.publish(decision(elin, id)))
      id
    }
  )

  _ = owen.send(drafting_in(:english, places, needed(:schools, "2027-03-02")))
  wait(47h)
  reword(
    owen,
    ids[0],
    :english,
    "12 March while the wall is",
    "19 March while the wall and road are",
  )
  tesni.send(Server.drafting.comment(ids[0], "Does the school bus use the diversion too?"))
  tesni.send(Server.translating.take_job(ids[0], none))
  reword(owen, ids[1], :english, "at 7", "at 6")
  reword(elin, ids[1], :welsh, "£3", "£4")
  wait(1h)
  _ = elin.send(drafting_in(:welsh, library, needed(:leisure, "2027-03-12")))
  Week {
    bins: agreed(owen, tesni, both: bins),
    bridge: ids[0],
    pool: ids[1],
    meeting: ids[2],
    owen,
    tesni,
    elin,
  }
}

// The staff, and the one notice that they're working on.
pub data Office { owen: TestClient, tesni: TestClient, elin: TestClient, id: Text }

// It's 3 March, and Owen's notice has been agreed.
pub fn office_with(both: Pair, topic: Topic) -> Office {
  wait_until("03-03T09:00:00")
  (owen, tesni, elin) = (officer(), translator(), editor())
  Office { id: agreed(owen, tesni, both: both, topic: topic), owen, tesni, elin }
}

pub fn Office.publish_until(self, down: Str) {
  @elin.send(Server.publishing.publish(decision(@elin, @id)))
  come_down_at(@elin, @id, down)
}

// It's ready, has never been published, and is needed by 22 March.
pub fn ready_bins() -> Office {
  office = office_with(bins, :waste)
  change_details(office.owen, office.id, needed(:waste, "2027-03-22"))
  office
}

// It's public until 18:00 on 12 March.
pub fn public_bridge() -> Office {
  office = office_with(bridge, :roads)
  office.publish_until("03-12T18:00")
  office
}
