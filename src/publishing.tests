import calls { Edit }
import tasks
import test_tabs { BrowserTab, css }
import server/scenarios { anonymous, kill, start, wait }
import ./detail
import ./drafting
import ./helpers/accounts { editor, officer, signed_in, translator }
import ./helpers/notices {
  agreed, change_day, confirmation, decision, drafted, english, needed, pair, published,
}
import ./main { play }
import ./notice { Details }
import ./noticeboard
import ./translating

with scenarios

test "the published pair stays up through edits, a confirmation and a restart" {
  play(() => {
    (owen, tesni, elin, visitor) = (officer(), translator(), editor(), anonymous())
    id = published(owen, tesni, elin)
    (reading, monday) = (Server.noticeboard.get(id), pair("Llun", "Monday"))
    expect visitor.send(reading).pair == monday and not visitor.send(reading).is_update

    change_day(elin, id, :welsh, "Llun", "Iau")
    expect visitor.send(reading).pair == monday
    tesni.send(Server.translating.confirm(id, confirmation(2, 1, pair("Iau", "Thursday"))))
    kill()
    start([])
    expect visitor.send(reading).pair == monday

    elin.send(Server.publishing.publish(decision(elin, id)))
    expect visitor.send(reading).pair == pair("Iau", "Thursday") and visitor.send(reading).is_update
  })
}

test "nothing can be published while it has a job" {
  play(() => {
    (owen, elin) = (officer(), editor())
    (new, revised) = (drafted(owen), agreed(owen, translator()))
    change_day(owen, revised, :english, "Monday", "Tuesday")
    for id in [new, revised] {
      expect elin.send(Server.publishing.publish(decision(elin, id))) fails e
        and e.message == "A translator has to confirm the latest wording first."
      expect anonymous().send(Server.noticeboard.get(id)) fails e and e.kind is :not_found
    }
  })
}

test "an editor can't publish a pair that was agreed after the one that they read" {
  play(() => {
    (owen, tesni, elin) = (officer(), translator(), editor())
    id = agreed(owen, tesni)
    seen = decision(elin, id)
    change_day(owen, id, :english, "Monday", "Friday")
    tesni.send(Server.translating.confirm(id, confirmation(1, 2, pair("Gwener", "Friday"))))
    expect elin.send(Server.publishing.publish(seen)) fails e and e.code == "changed_elsewhere"
  })
}

test "a late Publish doesn't put back a notice that has since been taken down" {
  play(() => {
    elin = editor()
    id = agreed(officer(), translator())
    late = Server.publishing.publish(decision(elin, id))
    elin.send(late)
    elin.send(Server.publishing.take_down(decision(elin, id)))
    expect elin.send(late) fails e and e.code == "changed_elsewhere"
    expect anonymous().send(Server.noticeboard.get(id)) fails e and e.kind is :not_found
  })
}

test "a new topic reaches visitors only when an editor publishes it" {
  play(() => {
    (owen, elin) = (officer(), editor())
    id = published(owen, translator(), elin)
    _ = owen.send(
      Server.drafting.set_details(id, Edit.of(Details { topic: :waste }, Details { topic: :roads }))
    )
    expect owen.send(Server.detail.get(id)).stage is :ready
    expect anonymous().send(Server.noticeboard.get(id)).topic is :waste
    elin.send(Server.publishing.publish(decision(elin, id)))
    expect anonymous().send(Server.noticeboard.get(id)).topic is :roads
  })
}

test "an archived notice can't be edited, confirmed or published, and comes back with its job" {
  play(() => {
    (owen, tesni, elin) = (officer(), translator(), editor())
    id = published(owen, tesni, elin)
    change_day(owen, id, :english, "Monday", "Friday")
    expect elin.send(Server.publishing.archive(decision(elin, id))) fails e
      and e.message == "Take this notice off the public page first."
    elin.send(Server.publishing.take_down(decision(elin, id)))
    elin.send(Server.publishing.archive(decision(elin, id)))

    why = "This notice is archived. An editor has to restore it first."
    confirming = Server.translating.confirm(id, confirmation(1, 2, pair("Gwener", "Friday")))
    expect change_day(owen, id, :english, "Friday", "Sunday") fails e and e.message == why
    expect tesni.send(confirming) fails e and e.message == why
    expect elin.send(Server.publishing.publish(decision(elin, id))) fails e and e.message == why

    elin.send(Server.publishing.restore(decision(elin, id)))
    expect owen.send(Server.detail.get(id)).stage is :into_welsh
    tesni.send(confirming)
  })
}

test "whoever wins a race of an edit, a confirmation and a Publish, visitors get a matching pair" {
  play(() => {
    (owen, tesni, elin) = (officer(), translator(), editor())
    id = published(owen, tesni, elin)
    change_day(owen, id, :english, "Monday", "Tuesday")
    to_friday = Edit.of(some(english("Tuesday")), some(english("Friday")))
    simulate(only: [], () => {
      statuses = tasks.map_index(3, i => match i {
        0 => owen.post_call(Server.drafting.revise(id, :english, to_friday)).status()
        1 => tesni.post_call(
          Server.translating.confirm(id, confirmation(1, 2, pair("Mawrth", "Tuesday")))
        ).status()
        else => elin.post_call(Server.publishing.publish(decision(elin, id))).status()
      })

      (is_confirmed, is_published) = (statuses[1] == 200, statuses[2] == 200)
      shown = owen.send(Server.detail.get(id))
      expect shown.texts.english == english("Friday") and shown.stage is :into_welsh
      expect shown.agreed
        == if is_confirmed { pair("Mawrth", "Tuesday") } else { pair("Llun", "Monday") }
      expect anonymous().send(Server.noticeboard.get(id)).pair
        == if is_published { pair("Mawrth", "Tuesday") } else { pair("Llun", "Monday") }
    })
  })
}

test "publishing meets a notice's date, so a later revision isn't late" {
  play(() => {
    (owen, elin) = (officer(), editor())
    id = agreed(owen, translator())
    dated = needed(:waste, "2027-03-02")
    _ = owen.send(Server.drafting.set_details(id, Edit.of(Details { topic: :waste }, dated)))
    elin.send(Server.publishing.publish(decision(elin, id)))
    expect owen.send(Server.detail.get(id)).details == Details { topic: :waste }
  })
}

test "Publish doesn't clear a date that the editor hasn't seen" {
  play(() => {
    (owen, elin) = (officer(), editor())
    id = agreed(owen, translator())
    seen = decision(elin, id)
    dated = needed(:waste, "2027-04-01")
    _ = owen.send(Server.drafting.set_details(id, Edit.of(Details { topic: :waste }, dated)))
    expect elin.send(Server.publishing.publish(seen)) fails e and e.code == "changed_elsewhere"
    expect owen.send(Server.detail.get(id)).details == dated
  })
}

test "only an editor publishes, takes down, archives or restores" {
  play(() => {
    (owen, tesni) = (officer(), translator())
    seen = decision(owen, agreed(owen, tesni))
    for call in [
      Server.publishing.publish(seen),
      Server.publishing.take_down(seen),
      Server.publishing.archive(seen),
      Server.publishing.restore(seen),
    ] {
      expect owen.send(call) fails e and e.message == "Only an editor can do that."
      expect tesni.send(call) fails e and e.message == "Only an editor can do that."
    }
  })
}

// ## Through the page

test "an editor publishes a notice, takes it down, archives it and restores it" with test_tabs {
  play(() => {
    owen = officer()
    id = agreed(owen, translator())
    expect owen.open_tab("/board/{id}").count(css(".banner button")) == 0
    tab = editor().open_tab("/board/{id}")
    tab.set_network(each(:ok, :lost_reply(1)))
    tab.click("Publish")
    wait(45s)
    expect tab.texts(css(".banner strong")) == ["Published"]
    expect anonymous().send(Server.noticeboard.get(id)).pair == pair("Llun", "Monday")

    tab.click("Take down")
    tab.click(css("dialog button", text: "Take down"))
    expect tab.is_visible("Not public") and anonymous().send(Server.noticeboard.get(id)) fails _
    tab.click("Archive")
    expect tab.texts(css(".banner strong")) == ["Archived"] and not tab.is_visible("Edit the Welsh")
    tab.click("Restore")
    expect tab.texts(css(".banner strong")) == ["Ready to publish"]
    expect tab.texts(css(".history .event"))[..5] == [
      "Elin restored it",
      "Elin archived it",
      "Elin took it down",
      "Elin published it",
      "Tesni confirmed that both agree",
    ]
  })
}

test "Publish is stopped once if the pair was replaced while the editor was away" with test_tabs {
  play(() => {
    (owen, tesni) = (officer(), translator())
    id = agreed(owen, tesni)
    tab = editor().open_tab("/board/{id}")
    change_day(owen, id, :english, "Monday", "Friday")
    wait(2s)
    expect not tab.is_visible("Publish")
    tesni.send(Server.translating.confirm(id, confirmation(1, 2, pair("Gwener", "Friday"))))
    wait(2s)
    tab.click("Publish")
    expect tab.screen().contains("has changed since") and tab.is_visible("Not public")
    tab.click("Publish")
    expect anonymous().send(Server.noticeboard.get(id)).pair == pair("Gwener", "Friday")
  })
}

test "Publish doesn't put up the words that an editor has typed over" with test_tabs {
  play(() => {
    id = agreed(officer(), translator())
    tab = editor().open_tab("/board/{id}")
    tab.click("Edit the English")
    tab.type("English text", "Bins go out on Friday.")
    expect tab.is_disabled("Publish")
    tab.click("Cancel")
    tab.click("Publish")
    expect anonymous().send(Server.noticeboard.get(id)).pair == pair("Llun", "Monday")
  })
}

test "Publish doesn't put up a revision that came while the editor read the public pair"
    with test_tabs {
  play(() => {
    (owen, tesni, elin) = (officer(), translator(), editor())
    id = published(owen, tesni, elin)
    tab = elin.open_tab("/board/{id}")
    tab.click(css("[role=tab]", text: "On the public page"))
    change_day(owen, id, :english, "Monday", "Friday")
    tesni.send(Server.translating.confirm(id, confirmation(1, 2, pair("Gwener", "Friday"))))
    wait(2s)
    expect not tab.screen().contains("Friday") and tab.is_disabled("Publish this revision")
    tab.click("Latest wording")
    tab.click("Publish this revision")
    expect anonymous().send(Server.noticeboard.get(id)).pair == pair("Gwener", "Friday")
  })
}

type Move = see_latest | see_public | edit_welsh | edit_english | cancel_welsh | reload

// A control that isn't on the screen is skipped.
fn Move.make(self, tab: BrowserTab) {
  control: Text = match self {
    :see_latest => "Latest wording"
    :see_public => css("[role=tab]", text: "On the public page")
    :edit_welsh => "Edit the Welsh"
    :edit_english => "Edit the English"
    :cancel_welsh => css(".pane.welsh button", text: "Cancel")
    :reload => return tab.reload()
  }

  if not tab.is_visible(control) { return }
  tab.click(control)
  if self is :edit_welsh { tab.type("Welsh text", "Rhywbeth arall") }
}

test "Publish can be pressed just when both of the texts that it would put up are showing"
    with test_tabs {
  set_time_limit(2m)
  moves: List<Move> = [
    each(:see_public, :edit_welsh, :edit_english),
    Move.all[each(0..Move.all.size)],
    each(:see_latest, :cancel_welsh, :reload),
  ]

  play(() => {
    admin = signed_in("admin")
    id = published(admin, admin, admin)
    change_day(admin, id, :english, "Monday", "Friday")
    admin.send(Server.translating.confirm(id, confirmation(1, 2, pair("Gwener", "Friday"))))
    tab = admin.open_tab("/board/{id}")
    for move in moves {
      move.make(tab)
      is_showing = ["Gwener", "Friday"].all(day => tab.is_visible(css(".pane ins", text: day)))
      expect tab.is_enabled("Publish this revision") == is_showing
    }
  })
}
