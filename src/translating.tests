import tasks
import server/scenarios { anonymous }
import ../share/wording { Language }
import ./detail
import ./helpers/accounts { editor, officer, translator }
import ./helpers/notices { agreed, change_day, confirmation, drafted, pair }
import ./main { play }

with scenarios

test "only a translator can confirm" {
  play(() => {
    (owen, elin) = (officer(), editor())
    confirming =
      Server.translating.confirm(drafted(owen), confirmation(0, 1, pair("Llun", "Monday")))
    for person in [owen, elin] {
      expect person.send(confirming) fails e and e.message == "Only a translator can do that."
    }

    expect anonymous().send(confirming) fails e and e.kind is :signed_out
    translator().send(confirming)
  })
}

test "a confirmation is refused if either text has changed, even if it was changed back" {
  play(() => {
    (owen, tesni) = (officer(), translator())
    id = agreed(owen, tesni)
    change_day(owen, id, :english, "Monday", "Tuesday")
    opened = confirmation(1, 2, pair("Mawrth", "Tuesday"), note: "Nothing to add.")
    (language, day) = each((Language.english, "Tuesday"), (Language.welsh, "Llun"))
    change_day(owen, id, language, day, "other")
    if each(false, true) { change_day(owen, id, language, "other", day) }
    expect tesni.send(Server.translating.confirm(id, opened)) fails e
      and e.message.starts_with("The wording has changed since you opened this job")
  })
}

test "edits to both sides can't be confirmed without saying how they were reconciled" {
  play(() => {
    (owen, tesni) = (officer(), translator())
    id = agreed(owen, tesni)
    change_day(owen, id, :english, "Monday", "Tuesday")
    change_day(owen, id, :welsh, "Llun", "Gwener")
    friday = pair("Gwener", "Friday")
    expect tesni.send(Server.translating.confirm(id, confirmation(2, 2, friday))) fails e
      and e.message == "Both languages were edited. Say how you reconciled them."
    tesni.send(Server.translating.confirm(id, confirmation(2, 2, friday, note: "It's Friday.")))
  })
}

test "a translation can't change its source" {
  play(() => {
    confirming =
      Server.translating.confirm(drafted(officer()), confirmation(0, 1, pair("Sul", "Sunday")))
    expect translator().send(confirming) fails e
      and e.message == "A translation can't change the text that it's made from."
  })
}

test "of three translators who confirm at once, exactly one succeeds" {
  play(() => {
    simulate(only: [], () => {
      id = drafted(officer())
      translators = ["Tesni", "Mair", "Huw"].map(name => translator(name: name))
      replies = tasks.map_index(3, i => {
        translators[i].post_call(
          Server.translating.confirm(id, confirmation(0, 1, pair("{i}", "Monday")))
        )
      })

      expect replies.count(reply => reply.status() == 200) == 1
      expect replies.count(reply => reply.contains("already been confirmed")) == 2
    })
  })
}

test "a job that's taken can be taken over knowingly, and is free once it's confirmed" {
  play(() => {
    (tesni, mair, id) = (translator(), translator(name: "Mair"), drafted(officer()))
    take_free_job = Server.translating.take_job(id, none)
    tesni.send(take_free_job)
    expect mair.send(take_free_job) fails e and e.message.starts_with("Someone else has just taken")
    expect mair.send(Server.translating.give_back(id)) fails e
      and e.message == "You no longer have this job."

    taker = mair.send(Server.detail.get(id)).taken_by
    expect taker?.name == "Tesni"
    mair.send(Server.translating.take_job(id, taker?.id))
    expect mair.send(Server.detail.get(id)).taken_by?.name == "Mair"

    tesni.send(Server.translating.confirm(id, confirmation(0, 1, pair("Llun", "Monday"))))
    expect mair.send(Server.detail.get(id)).taken_by is none
    expect mair.send(take_free_job) fails e and e.message == "This pair has already been confirmed."
  })
}
