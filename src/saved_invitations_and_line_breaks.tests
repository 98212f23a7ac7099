// Starts the server on test/saved_invitations_and_line_breaks, whose bytes have to stay as they
// are. The release that saved them didn't keep an invitation's sender, and took a title with a line
// break. An earlier admin did the work.
import calls { Edit }
import server/scenarios { checkpoint, move_clock }
import ../share/wording { Pair, Wording }
import ./detail
import ./drafting
import ./helpers/accounts {
  accept, editor, id_of, joined, officer, send_invitation, signed_in, translator,
}
import ./helpers/notices { confirmation, copied, decision, seen_by_visitors, utc }
import ./main { play_on }
import ./people
import ./publishing
import ./translating

with scenarios

const header: [u8] = embed "../test/saved_invitations_and_line_breaks/state.0"
const journal: [u8] = embed "../test/saved_invitations_and_line_breaks/state.1"
const journal_end: [u8] = embed "../test/saved_invitations_and_line_breaks/state.end"

fn play_on_saved_data(scene: fn()) {
  play_on(
    [("data/state.0", header), ("data/state.1", journal), ("data/state.end", journal_end)],
    scene,
  )
}

// Mailed on 9 January, and good for a week.
const gwens_code = "8b67b3e7e98cebaa981a73f243d5b69n"

test "an invitation with no known sender goes on working, whoever is disabled" {
  play_on_saved_data(() => {
    move_clock(Duration.from_ms(utc("01-10T09:00:00").ms() - checkpoint().at))
    admin = signed_in("admin")
    admin.send(Server.people.set_disabled(id_of(admin, "earlier"), true))
    expect accept(gwens_code)
  })
}

test "an invitation with no known sender has one once it's sent again" {
  play_on_saved_data(() => {
    (ann, ann_id) = joined("Ann", :admin)
    code = send_invitation(ann, "gwen")
    signed_in("admin").send(Server.people.set_disabled(ann_id, true))
    expect not accept(code)
  })
}

// Published with U+2028 in its English title.
const public_id = "6abd0d0892091738d7"

// Drafted with U+000B in its English title, and waiting for its Welsh.
const waiting_id = "7d44157ca3fe96b13e"

fn closure(between: Str, day: Str = "Monday") -> Wording {
  Wording { title: "Road closure{between}Mill Bridge", body: "Closed on {day}." }
}

const one_line = "A title is one line. Take out the line break."
const in_welsh = Wording { title: "Cau ffordd Pont y Felin", body: "Ar gau ddydd Llun." }

test "an old title with a line break stays up, and is corrected before an edit or a copy" {
  play_on_saved_data(() => {
    (owen, saved) = (officer(), closure("\u{2028}"))
    up = seen_by_visitors(public_id)
    expect up?.pair == Pair { welsh: in_welsh, english: saved }
    before = owen.send(Server.detail.get(public_id))
    expect copied(owen, each(public_id, waiting_id)) fails e
      and e.message
        == "A title is one line, and this notice's isn't. Correct that before you copy it."
    text_alone = Edit.of(some(saved), some(closure("\u{2028}", "Friday")))
    expect owen.send(Server.drafting.revise(public_id, :english, text_alone)) fails e
      and e.message == one_line
    expect owen.send(Server.detail.get(public_id)) == before

    corrected = closure(" ", "Friday")
    _ = owen.send(
      Server.drafting.revise(public_id, :english, Edit.of(some(saved), some(corrected)))
    )
    expect owen.send(Server.detail.get(public_id)).stage is :into_welsh
    expect seen_by_visitors(public_id) == up
    expect owen.send(Server.detail.get(copied(owen, public_id))).texts.english == corrected
  })
}

test "an old title with a line break is translated from and published, but corrected if translated into" {
  play_on_saved_data(() => {
    (tesni, elin) = (translator(), editor())
    typed = Pair { welsh: in_welsh, english: closure("\u{b}") }
    tesni.send(Server.translating.confirm(waiting_id, confirmation(0, 1, typed)))
    elin.send(Server.publishing.publish(decision(elin, waiting_id)))
    expect seen_by_visitors(waiting_id)?.pair == typed

    welsh = Wording { ..in_welsh, body: "Ar gau ddydd Llun nesaf." }
    _ = elin.send(Server.drafting.revise(waiting_id, :welsh, Edit.of(some(in_welsh), some(welsh))))
    as_it_was = confirmation(2, 1, Pair { ..typed, welsh })
    expect tesni.send(Server.translating.confirm(waiting_id, as_it_was)) fails e
      and e.message == one_line
    corrected = confirmation(2, 1, Pair { welsh, english: closure(" ") })
    tesni.send(Server.translating.confirm(waiting_id, corrected))
  })
}
