import server/scenarios { kill, start }
import ./drafting
import ./helpers/accounts { officer, translator }
import ./helpers/notices { agreed, change_day, confirmation, drafted, english, pair, welsh }
import ./main { play }
import ./translating

with scenarios

test "the history says who did what, and keeps each wording" {
  play(() => {
    (owen, tesni) = (officer(), translator())
    (id, _) = (agreed(owen, tesni), drafted(owen))
    change_day(owen, id, :english, "Monday", "Monday")
    change_day(owen, id, :english, "Monday", "Tuesday")
    change_day(owen, id, :welsh, "Llun", "Gwener")
    tesni.send(Server.drafting.comment(id, "Which day?"))
    tesni.send(
      Server.translating.confirm(id, confirmation(2, 2, pair("Gwener", "Friday"), note: "Friday."))
    )

    items = owen.send(Server.detail.get(id)).history.items
    expect items.map(it => "{it.name} {it.event.name} {it.changes.size} {it.note else ""}") == [
      "Tesni reconciled 1 Friday.",
      "Tesni commented 0 Which day?",
      "Owen edited 1 ",
      "Owen edited 1 ",
      "Tesni confirmed 1 ",
      "Owen drafted 1 ",
    ]
    expect items[0].changes == [
      Change {
        language: :english,
        before: english("Tuesday"),
        after: english("Friday"),
        version: 3,
      },
    ]
    expect items[4].changes
      == [Change { language: :welsh, before: none, after: welsh("Llun"), version: 1 }]
  })
}

test "a confirmation is saved once, even if the server crashes or its disk fails" {
  play(() => {
    (owen, tesni) = (officer(), translator())
    id = drafted(owen)
    confirming = Server.translating.confirm(id, confirmation(0, 1, pair("Llun", "Monday")))
    same_call = tesni.with_header("idempotency-key", "first")
    _ = simulate(() => same_call.post_call(confirming))
    same_call.send(confirming)
    kill()
    start([])
    shown = owen.send(Server.detail.get(id))
    expect shown.job is none
      and shown.agreed == pair("Llun", "Monday")
      and shown.history.items.size == 2
  })
}

test "a notice that doesn't exist can't be read or commented on" {
  play(() => {
    owen = officer()
    expect owen.send(Server.detail.get("nothing")) fails e
      and e.message == "There's no such notice."
    expect owen.send(Server.drafting.comment("nothing", "Hello")) fails e and e.kind is :not_found
  })
}
