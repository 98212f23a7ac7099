import calls { Edit, Seen }
import time
import server/access_test { Customer }
import server/scenarios { anonymous }
import server/two_worlds
import ./account
import ./drafting
import ./helpers/accounts { joined, signed_in }
import ./helpers/notices {
  agreed, change_day, change_details, come_down_at, confirmation, copied, decision, drafting_in,
  english, original, pair, published, schedule, uk,
}
import ./main { play }
import ./notice { Details, Notice }
import ./noticeboard
import ./people
import ./publishing { Decision }
import ./reset
import ./translating

// All the staff work on one board, so this checks that each role is kept to its own routes, and
// that visitors and leavers are kept out. It finds each export by itself.
test "each route is only for the roles that need it" with scenarios {
  set_time_limit(5m)
  access_test.run(play, set_up_users, [:shared("/*")])
}

// The test above lets a `:shared` route send anything. This one plays a scene twice, changing only
// a secret, and fails if any route then sends an outsider something different. Copy it for each
// thing that your app hides, such as a private title or a bid.
test "only an admin can tell what a member's email address is" with scenarios {
  set_time_limit(5m)
  two_worlds.run(play, worlds => {
    (admin, (bo, _)) = (signed_in("admin"), joined("bo"))
    _ = worlds.secretly_either(
      owner: admin,
      outsiders: [bo, anonymous()],
      () => admin.post_call(Server.people.invite("Ann", "ann@example.com", :officer)),
      () => admin.post_call(Server.people.invite("Ann", "amy@example.com", :officer)),
    )

    // The test can't make up a time by itself.
    seen = Seen.of(Decision { id: "none", standing: Notice { author_id: "" }.standing() })
    for outsider in [bo, anonymous()] {
      _ = outsider.post_call(Server.publishing.publish(seen, down: uk("12-01T18:00")))
      _ = outsider.post_call(Server.publishing.schedule(seen, uk("12-01T18:00"), none))
      _ = outsider.post_call(Server.publishing.set_down_time(seen, uk("12-01T18:00")))
    }
  })
}

test "a visitor can't tell what has been drafted, edited, confirmed or said" with scenarios {
  set_time_limit(5m)
  two_worlds.run(play, worlds => {
    (owen, tesni) = (joined("owen").0, joined("tesni", :translator).0)
    id = published(owen, tesni, signed_in("admin"))
    _ = worlds.secretly(owner: owen, outsiders: [anonymous()], () => {
      _ = agreed(owen, tesni)
      change_day(owen, id, :english, "Monday", "Friday")
      tesni.send(Server.translating.confirm(id, confirmation(1, 2, pair("Gwener", "Friday"))))
      change_day(owen, id, :welsh, "Gwener", "Sul")
      owen.post_call(Server.drafting.comment(id, "Embargoed"))
    })
  })
}

test "a visitor can't tell what's set to go up or come down" with scenarios {
  set_time_limit(5m)
  two_worlds.run(play, worlds => {
    admin = joined("owen", :admin).0
    (new, public) = (agreed(admin, admin), published(admin, admin, admin))
    change_details(admin, public, Details { topic: :roads })
    visitor = anonymous()
    _ = worlds.secretly(owner: admin, outsiders: [visitor], () => {
      schedule(admin, new, "11-01T09:00", down: "12-01T18:00")
      schedule(admin, public, "11-01T09:00")
      admin.post_call(Server.publishing.set_down_time(decision(admin, public), uk("12-01T18:00")))
    })

    for id in [new, public] { _ = visitor.post_call(Server.noticeboard.get(id)) }
  })
}

test "a visitor can't tell that a notice has been copied, even with the copy's id" with scenarios {
  set_time_limit(5m)
  two_worlds.run(play, worlds => {
    (admin, visitor) = (joined("owen", :admin).0, anonymous())
    id = published(admin, admin, admin)
    _ = worlds.secretly(owner: admin, outsiders: [visitor], () => {
      admin.post_call(Server.drafting.make_copy(original(admin, id)))
    })

    _ = visitor.post_call(Server.noticeboard.get(id))
  })
}

// Visitors only ask for an id that the secret's reply has in it, so here that reply is the draft's.
test "a visitor who has a draft's id can't tell that it exists, however far it has got"
    with scenarios {
  set_time_limit(5m)
  last_step = each(0..3)
  two_worlds.run(play, worlds => {
    (admin, visitor) = (joined("owen", :admin).0, anonymous())
    _ = published(admin, admin, admin)
    _ = worlds.secretly(owner: admin, outsiders: [visitor], () => {
      reply = admin.post_call(drafting_in(:english, english("Monday"), Details {}))
      id = reply.text_at("")
      if last_step >= 1 {
        admin.send(Server.translating.confirm(id, confirmation(0, 1, pair("Llun", "Monday"))))
      }

      if last_step >= 2 { admin.send(Server.publishing.archive(decision(admin, id))) }
      reply
    })
  })
}

test "a visitor can't tell who has an account, even by trying their address" with scenarios {
  set_time_limit(5m)
  two_worlds.run(play, worlds => {
    (admin, visitor) = (joined("owen", :admin).0, anonymous())
    _ = worlds.secretly_either(
      owner: admin,
      outsiders: [visitor],
      () => admin.post_call(Server.people.invite("Ann", "ann@example.com", :translator)),
      () => admin.post_call(Server.people.invite("Amy", "amy@example.com", :officer)),
    )

    // Trying both makes one code in each world, which keeps their random session tokens in step.
    for email in ["ann@example.com", "amy@example.com"] {
      _ = visitor.post_call(Server.account.sign_in(email, "a-wrong-password"))
      _ = visitor.post_call(Server.reset.send_link(email))
    }
  })
}

const for_signing_in =
  "/_calls/account/sign_in /_calls/sign_out /_calls/reset/send_link /_calls/reset/set_password"

// Before you add a query to these, give it a proof in privacy.stet.
const for_visitors = "/_calls/noticeboard/list /_calls/noticeboard/get"
const for_translators = "/_calls/translating/* /_calls/glossary/add /_calls/glossary/remove"

// This is called for each of two teams, on one server. It sends one call that works to each route
// whose arguments the test couldn't guess.
fn set_up_users(name: Str) -> Customer {
  (officer, signed_out, admin) = (joined(name).0, joined("old-{name}").0, signed_in("admin"))
  (translator, editor) = (joined("t-{name}", :translator).0, joined("e-{name}", :editor).0)
  (leaver, leaver_id) = joined("left-{name}", :editor)
  (demoted, demoted_id) = joined("demoted-{name}", :admin)
  expect signed_out.post("/_calls/sign_out", "").status() == 204

  id = published(officer, translator, editor)
  _ = copied(officer, id)
  editor.send(Server.publishing.take_down(decision(editor, id)))
  editor.send(Server.publishing.archive(decision(editor, id)))
  editor.send(Server.publishing.restore(decision(editor, id)))
  schedule(editor, id, "10-01T09:00", down: "11-01T18:00")
  editor.send(Server.publishing.cancel_schedule(decision(editor, id)))
  editor.send(Server.publishing.publish(decision(editor, id), down: uk("11-01T18:00")))
  come_down_at(editor, id, "12-01T18:00")
  change_day(officer, id, :english, "Monday", name)
  dated = Details { needed_by: time.Date.parse("2027-06-01") }
  _ = officer.send(Server.drafting.set_details(id, Edit.of(Details { topic: :waste }, dated)))
  translator.send(Server.translating.take_job(id, none))
  translator.send(Server.translating.give_back(id))
  admin.send(Server.people.set_disabled(leaver_id, true))
  admin.send(Server.people.set_role(demoted_id, :officer))

  Customer {
    people: [copy translator, copy editor, copy officer],
    staff: [copy admin],
    staff_only: ["/_calls/people/*"],
    refused: [
      (signed_out, "/_calls/* except {for_signing_in} {for_visitors}"),
      (leaver, "/_calls/* except {for_signing_in} {for_visitors}"),
      (demoted, "{for_translators} /_calls/publishing/* /_calls/people/*"),
      (officer, "{for_translators} /_calls/publishing/*"),
      (translator, "/_calls/publishing/*"),
      (editor, for_translators),
    ],
  }
}
