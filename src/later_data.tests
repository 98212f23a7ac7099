// Starts the server on test/later_data, which a later release than old_data.tests' saved. It didn't
// keep an invitation's sender, and took a title with a line break. An earlier admin did the work.
import test_tabs
import server/scenarios { anonymous, checkpoint, move_clock }
import ./account { signed_in }
import ./helpers { utc }
import ./invitations { accept, invite }
import ./main { play_on }
import ./people { id_of, invited }

with scenarios, test_tabs

const header: [u8] = embed "../test/later_data/state.0"
const journal: [u8] = embed "../test/later_data/state.1"
const journal_end: [u8] = embed "../test/later_data/state.end"

fn play_on_later_data(scene: fn()) {
  play_on(
    [("data/state.0", header), ("data/state.1", journal), ("data/state.end", journal_end)],
    scene,
  )
}

// Mailed on 9 January, and good for a week.
const gwens_code = "8b67b3e7e98cebaa981a73f243d5b69n"

test "an invitation with no known sender goes on working, whoever is disabled" {
  play_on_later_data(() => {
    move_clock(Duration.from_ms(utc("01-10T09:00:00").ms() - checkpoint().at))
    admin = signed_in("admin")
    admin.send(Server.people.set_disabled(id_of(admin, "earlier"), true))
    expect accept(gwens_code)
  })
}

test "it has a sender once it's sent again" {
  play_on_later_data(() => {
    (ann, ann_id) = invited("Ann", :admin)
    code = invite(ann, "gwen")
    signed_in("admin").send(Server.people.set_disabled(ann_id, true))
    expect not accept(code)
  })
}
