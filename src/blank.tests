import calls { Edit, ExportCall }
import test_tabs { css }
import server/scenarios { TestClient }
import ../share/wording { Pair, Wording }
import ./account { signed_in }
import ./detail
import ./drafting
import ./glossary
import ./helpers {
  change_day, confirmation, drafted, drafting_in, english, officer, pair, translator, welsh,
}
import ./main { play }
import ./notice { Details }
import ./translating
import ./board

const no_title = "Enter a title of up to 150 characters."
const no_text = "Enter a text of up to 4,000 characters."
const no_note = "Enter a note of up to 1,000 characters."

fn write_welsh(person: TestClient, id: Str) {
  _ = person.send(Server.drafting.revise(id, :welsh, Edit.of(none, some(welsh("Llun")))))
}

test "a title, a text or a note that looks blank is refused, and adds to no history"
    with scenarios {
  play(() => {
    (owen, tesni) = (officer(), translator())
    untitled = Wording { ..english("Monday"), title: "\u{200b}" }
    expect owen.send(drafting_in(:english, untitled, Details {})) fails e and e.message == no_title
    expect owen.send(Server.board.open_work()).is_empty()

    id = drafted(owen)
    write_welsh(owen, id)
    before = owen.send(Server.detail.get(id))
    emptied = Wording { ..english("Monday"), body: "\u{ad} \u{2060}" }
    editing = Server.drafting.revise(id, :english, Edit.of(some(english("Monday")), some(emptied)))
    expect owen.send(editing) fails e and e.message == no_text
    reconciled = confirmation(1, 1, pair("Llun", "Monday"), note: "\u{200b}")
    expect tesni.send(Server.translating.confirm(id, reconciled)) fails e and e.message == no_note
    expect owen.send(Server.detail.get(id)) == before and before.job == some(:reconcile)
  })
}

test "invisible characters among visible ones are kept" with scenarios {
  play(() => {
    (owen, typed) = (officer(), Wording { title: "Dŵr\u{200b}", body: "\u{feff}Dim dŵ\u{ad}r" })
    id = owen.send(drafting_in(:welsh, typed, Details {}))
    expect owen.send(Server.detail.get(id)).texts.welsh == typed
  })
}
