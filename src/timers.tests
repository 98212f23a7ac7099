import calls { Edit }
import tasks
import server/scenarios { TestClient, kill, move_clock, set_disk_fault, start, wait }
import ./board
import ./detail { Detail }
import ./drafting
import ./helpers/accounts { editor, officer, signed_in, translator }
import ./helpers/notices {
  agreed, change_day, change_details, come_down_at, confirm_with, confirmation, decision, english,
  needed, pair, published, reword, schedule, seen_by_visitors, uk, utc, wait_until,
}
import ./helpers/sample
import ./main { play }
import ./notice { Details }
import ./publishing
import ./translating

with scenarios

fn shown(person: TestClient, id: Str) -> Detail { person.send(Server.detail.get(id)) }

fn is_on_the_board(person: TestClient, id: Str) -> Bool {
  person.send(Server.board.open_work()).any(card => card.id == id)
}

// ## Coming down

// Published until 18:00 on 2 March, which has since passed.
fn ended(owen: TestClient, elin: TestClient) -> Text {
  id = agreed(owen, translator())
  elin.send(Server.publishing.publish(decision(elin, id), down: uk("03-02T18:00")))
  wait_until("03-02T17:59:59")
  expect seen_by_visitors(id)?.pair == pair("Llun", "Monday")
  wait_until("03-02T18:00:00")
  expect seen_by_visitors(id) is none
  wait(2s)
  id
}

test "a notice that comes down at its time is Ended, in its editor's name" {
  play(() => {
    owen = officer()
    id = ended(owen, editor())
    notice = shown(owen, id)
    expect notice.stage is :ended and notice.times == Times {} and not is_on_the_board(owen, id)
    entry = notice.history.items[0]
    expect entry.event is :taken_down and entry.name == "Elin"
    expect entry.due == utc("03-02T18:00:00") and entry.times?.before.down?.at == entry.due
  })
}

test "an edit or a new topic returns an Ended notice to the board, and nothing else does" {
  play(() => {
    (owen, elin) = (officer(), editor())
    id = ended(owen, elin)
    owen.send(Server.drafting.comment(id, "Over."))
    change_day(owen, id, :english, "Monday", "Monday")
    change_details(owen, id, needed(:waste, "2027-04-01"))
    elin.send(Server.publishing.archive(decision(elin, id)))
    elin.send(Server.publishing.restore(decision(elin, id)))
    expect shown(owen, id).stage is :ended

    if each(true, false) {
      change_details(owen, id, Details { topic: :roads })
    } else {
      change_day(owen, id, :english, "Monday", "Friday")
      sent = confirmation(1, 2, pair("Gwener", "Friday"))
      translator("Mair").send(Server.translating.confirm(id, sent))
    }

    expect shown(owen, id).stage is :ready and is_on_the_board(owen, id)
  })
}

test "an Ended notice can be published again, and is ready if it's then taken down by hand" {
  play(() => {
    elin = editor()
    id = ended(officer(), elin)
    elin.send(Server.publishing.publish(decision(elin, id)))
    expect seen_by_visitors(id)?.is_update == false
    come_down_at(elin, id, "03-03T18:00")
    elin.send(Server.publishing.take_down(decision(elin, id)))
    expect shown(elin, id).stage is :ready and shown(elin, id).times == Times {}
  })
}

test "a time to come down can be set while a job is open, and lasts through more edits" {
  play(() => {
    week = sample.week()
    (id, was) = (week.bridge, shown(week.owen, week.bridge))
    come_down_at(week.elin, id, "03-12T18:00")
    reword(week.owen, id, :english, "Chapel", "Church")
    wait_until("03-12T17:59:59")
    expect seen_by_visitors(id)?.pair == was.agreed
    wait_until("03-12T18:00:00")
    expect seen_by_visitors(id) is none
    wait(1m)
    notice = shown(week.owen, id)
    expect notice.stage is :into_welsh and notice.texts.english?.body.contains("19 March") == true

    confirm_with(week.tesni, id, "12 Mawrth", "19 Mawrth")
    expect shown(week.owen, id).stage is :ready
  })
}

test "a time to come down lasts through a revision, and one that's waiting then isn't Ended" {
  play(() => {
    (owen, tesni, elin) = (officer(), translator(), editor())
    id = published(owen, tesni, elin)
    come_down_at(elin, id, "03-02T18:00")
    change_day(owen, id, :english, "Monday", "Friday")
    tesni.send(Server.translating.confirm(id, confirmation(1, 2, pair("Gwener", "Friday"))))
    is_published = each(true, false)
    if is_published { elin.send(Server.publishing.publish(decision(elin, id))) }
    wait_until("03-02T18:01:00")
    expect seen_by_visitors(id) is none
    expect shown(owen, id).stage == if is_published { :ended } else { :ready }
  })
}

test "a time to come down can be moved or removed" {
  play(() => {
    elin = editor()
    id = published(officer(), translator(), elin)
    come_down_at(elin, id, "03-02T18:00")
    come_down_at(elin, id, "03-03T18:00")
    wait_until("03-03T17:00:00")
    elin.send(Server.publishing.set_down_time(decision(elin, id), none))
    wait_until("03-04T09:00:00")
    expect seen_by_visitors(id)?.is_update == false
  })
}

test "no decision brings a notice back in the moment before its coming down is saved" {
  play(() => {
    elin = editor()
    id = published(officer(), translator(), elin)
    come_down_at(elin, id, "03-02T18:00")
    seen = decision(elin, id)
    move_clock(48h)
    expect elin.send(Server.publishing.set_down_time(seen, none)) fails e
      and e.message == "This notice's time to come down has just passed, so nothing was done."
    expect seen_by_visitors(id) is none
  })
}

test "a notice is gone from its time even while that can't be saved" {
  play(() => {
    elin = editor()
    id = published(officer(), translator(), elin)
    come_down_at(elin, id, "03-01T09:05")
    set_disk_fault(:full)
    wait_until("03-01T09:05:30")
    expect shown(elin, id).history.items[0].event is :down_time_changed
    expect seen_by_visitors(id) is none and shown(elin, id).published is none
    set_disk_fault(:ok)
    wait(2m)
    expect shown(elin, id).stage is :ended
  })
}

// ## Going up

test "a scheduled notice goes up at its time, in the name of whoever last set that" {
  play(() => {
    (elin, admin) = (editor(), signed_in("admin"))
    id = agreed(officer(), translator())
    schedule(elin, id, "03-02T09:00")
    schedule(admin, id, "03-03T09:00")
    schedule(elin, id, "03-03T09:00", down: "03-04T09:00")
    schedule(admin, id, "03-03T09:00", down: "03-04T09:00")
    wait_until("03-03T08:59:59")
    expect seen_by_visitors(id) is none and shown(elin, id).stage is :scheduled
    wait_until("03-03T09:01:00")
    expect seen_by_visitors(id)?.pair == pair("Llun", "Monday")
    wait_until("03-04T09:01:00")
    expect shown(elin, id).history.items[..6].map(it => "{it.name} {it.event.name}") == [
      "Elin taken_down",
      "Admin published",
      "Elin down_time_changed",
      "Admin scheduled",
      "Elin scheduled",
      "Tesni confirmed",
    ]
  })
}

test "an editor's own cancelling, archiving or Publish ends a schedule, without the cancelled mark" {
  play(() => {
    elin = editor()
    id = agreed(officer(), translator())
    schedule(elin, id, "03-02T09:00", down: "03-04T09:00")
    seen = decision(elin, id)
    (call, then) = each(
      (Server.publishing.cancel_schedule(seen), stage.Stage.ready),
      (Server.publishing.archive(seen), stage.Stage.archived),
      (Server.publishing.publish(seen), stage.Stage.published),
    )

    elin.send(call)
    (notice, public) = (shown(elin, id), seen_by_visitors(id))
    expect notice.stage == then and not notice.is_cancelled and notice.times.up is none
    expect (notice.times.down is not none) == (then is :published)
    wait_until("03-03T09:00:00")
    expect seen_by_visitors(id) == public and shown(elin, id) == notice
  })
}

test "an Ended notice that's scheduled is Ended again only if an editor cancels that" {
  play(() => {
    (owen, elin) = (officer(), editor())
    id = ended(owen, elin)
    schedule(elin, id, "03-09T09:00")
    expect shown(owen, id).stage is :scheduled
    elin.send(Server.publishing.cancel_schedule(decision(elin, id)))
    expect shown(owen, id).stage is :ended

    schedule(elin, id, "03-09T09:00")
    change_details(owen, id, needed(:waste, "2027-04-01"))
    expect shown(owen, id).stage is :ready and shown(owen, id).is_cancelled
  })
}

test "the cancelled mark lasts until a notice is next published, scheduled or archived" {
  play(() => {
    (owen, elin) = (officer(), editor())
    id = published(owen, translator(), elin)
    change_details(owen, id, Details { topic: :roads })
    schedule(elin, id, "03-02T09:00")
    change_details(owen, id, Details { topic: :care })
    come_down_at(elin, id, "03-03T09:00")
    elin.send(Server.publishing.take_down(decision(elin, id)))
    expect shown(owen, id).is_cancelled

    seen = decision(elin, id)
    elin.send(
      each(
        Server.publishing.publish(seen),
        Server.publishing.schedule(seen, uk("03-02T09:00"), none),
        Server.publishing.archive(seen),
      )
    )

    expect not shown(owen, id).is_cancelled
  })
}

// ## Races and crashes

test "whoever wins a race with the time to go up, only the scheduled pair goes up, and only once" {
  play(() => {
    (owen, elin) = (officer(), editor())
    id = agreed(owen, translator())
    schedule(elin, id, "03-01T09:05")
    (seen, to_friday) =
      (decision(elin, id), Edit.of(some(english("Monday")), some(english("Friday"))))
    wait_until(each("03-01T09:04:59.990", "03-01T09:04:59.999", "03-01T09:05:00"))
    simulate(only: [], () => {
      statuses = tasks.map_index(3, i => match i {
        0 => owen.post_call(Server.drafting.revise(id, :english, to_friday)).status()
        1 => elin.post_call(Server.publishing.cancel_schedule(seen)).status()
        else => elin.post_call(Server.publishing.publish(seen)).status()
      })

      wait(5s)
      notice = shown(owen, id)
      expect statuses[0] == 200 and notice.stage is :into_welsh and notice.times == Times {}

      // Whatever came first ended the schedule, and the editor's other decision was then too late.
      events = notice.history.items.reversed()[3..].map(it => (it.event, it.due is not none))
      expect events == match (statuses[1] == 200, statuses[2] == 200) {
        (true, false) => [(:schedule_cancelled, false), (:edited, false)]
        (false, true) => [(:published, false), (:edited, false)]
        (false, false) if notice.is_cancelled => [(:edited, false)]
        (false, false) => [(:published, true), (:edited, false)]
        (true, true) => panic("both were made from the same screen")
      }

      expect seen_by_visitors(id)?.pair
        == if events[0].0 is :published { pair("Llun", "Monday") } else { none }
    })
  })
}

test "a notice goes up once, even if the server crashes or its disk fails just then" {
  play(() => {
    elin = editor()
    id = agreed(officer(), translator())
    schedule(elin, id, "03-01T09:05")
    wait_until("03-01T09:04:59")
    simulate(() => wait(3s))
    kill()
    start([])
    wait(1m)
    expect seen_by_visitors(id)?.is_update == false
    expect shown(elin, id).history.items.map(it => it.event)
      == [:published, :scheduled, :confirmed, :drafted]
  })
}
