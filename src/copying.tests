// Starting a notice from a copy of another.
import calls { Seen }
import time
import server/scenarios { TestClient }
import ../share/topics { Topic }
import ../share/wording { Language, Pair }
import ./board
import ./detail
import ./drafting
import ./helpers {
  agreed, change_day, change_details, confirmation, copied, decision, drafted, editor, officer,
  original, pair, published, schedule, seen_by_visitors, translator, wait_until,
}
import ./main { play }
import ./notice { Confirmation, Details }
import ./publishing
import ./times { Times }
import ./translating

with scenarios

test "a copy of a notice with a job has that job, and can't go up until it's confirmed itself" {
  play(() => {
    (owen, tesni, elin) = (officer(), translator(), editor())
    edited: List<Language> = each([], [:welsh], [:english], [:welsh, :english])
    id = if edited.is_empty() { drafted(owen) } else { published(owen, tesni, elin) }
    if edited.has(:welsh) { change_day(owen, id, :welsh, "Llun", "Gwener") }
    if edited.has(:english) { change_day(owen, id, :english, "Monday", "Friday") }
    tesni.send(Server.translating.take_job(id, none))

    new = copied(elin, id)
    (was, shown) = (owen.send(Server.detail.get(id)), owen.send(Server.detail.get(new)))
    expect shown.job is not none and (shown.job, shown.stage) == (was.job, was.stage)
    expect (shown.texts, shown.agreed) == (was.texts, was.agreed) and shown.taken_by is none

    typed = pair("Gwener", "Friday")
    both = Pair {
      welsh: shown.texts.welsh else typed.welsh,
      english: shown.texts.english else typed.english,
    }

    sent = Confirmation { opened: shown.versions, pair: both, reconciliation: "Both." }
    tesni.send(Server.translating.confirm(id, sent))
    expect elin.send(Server.publishing.publish(decision(elin, new))) fails e
      and e.message == "A translator has to confirm the latest wording first."
    expect schedule(elin, new, "03-22T09:00") fails e
      and e.message == "A translator has to confirm the latest wording first."

    without_a_note = Confirmation { ..sent, reconciliation: none }
    if edited.size == 2 {
      expect tesni.send(Server.translating.confirm(new, without_a_note)) fails _
    }

    tesni.send(Server.translating.confirm(new, sent))
    elin.send(Server.publishing.publish(decision(elin, new)))
    expect seen_by_visitors(new)?.pair == both
  })
}

test "a copy has the latest topic, and no schedule or cancelled mark" {
  play(() => {
    (owen, elin) = (officer(), editor())
    id = published(owen, translator(), elin)
    change_details(owen, id, Details { topic: :roads })
    schedule(elin, id, "03-01T09:05", down: "03-01T09:10")
    if each(true, false) { change_details(owen, id, by_22_march(:roads)) }
    was = owen.send(Server.detail.get(id))

    new = copied(owen, id)
    expect owen.send(Server.detail.get(id)) == was
    wait_until("03-01T09:06:00")
    shown = owen.send(Server.detail.get(new))
    expect shown.stage is :ready and shown.details == Details { topic: :roads }
    expect shown.times == Times {} and not shown.is_cancelled and seen_by_visitors(new) is none
  })
}

fn by_22_march(topic: Topic) -> Details {
  Details { topic, needed_by: time.Date.parse("2027-03-22") }
}

fn cards(person: TestClient) -> Int { person.send(Server.board.open_work()).size }

test "Copy is stopped by an edit or a topic that its screen lacks, and by nothing else" {
  play(() => {
    (owen, elin) = (officer(), editor())
    id = agreed(owen, translator())
    seen = original(owen, id)
    change_details(elin, id, by_22_march(:waste))
    elin.send(Server.drafting.comment(id, "Noted."))
    schedule(elin, id, "03-22T09:00")
    _ = owen.send(Server.drafting.make_copy(seen))

    match each("welsh", "english", "topic") {
      "welsh" => change_day(elin, id, :welsh, "Llun", "Gwener")
      "english" => change_day(elin, id, :english, "Monday", "Friday")
      else => change_details(elin, id, by_22_march(:roads))
    }

    expect owen.send(Server.drafting.make_copy(seen)) fails e and e.code == "changed_elsewhere"
    expect cards(owen) == 2
  })
}
