// Starts the server on test/saved_blank_text, whose bytes have to stay as they are. The release
// that saved them took text that looks blank, and kept no times, nor topics or dates in a history.
// An earlier admin did the work.
import calls { Edit }
import test_tabs { css }
import server/scenarios { anonymous }
import ../share/wording { Pair, Wording }
import ./detail
import ./drafting
import ./helpers/accounts { editor, officer, translator }
import ./helpers/notices {
  come_down_at, confirmation, copied, decision, english, seen_by_visitors, wait_until, welsh,
}
import ./main { play_on }
import ./noticeboard
import ./publishing
import ./times { Times }
import ./translating

with scenarios, test_tabs

const header: [u8] = embed "../test/saved_blank_text/state.0"
const journal: [u8] = embed "../test/saved_blank_text/state.1"
const journal_end: [u8] = embed "../test/saved_blank_text/state.end"

fn play_on_saved_data(scene: fn()) {
  play_on(
    [("data/state.0", header), ("data/state.1", journal), ("data/state.end", journal_end)],
    scene,
  )
}

const blank = "\u{200b}"

// Drafted with a blank English title, given a new topic and a date, confirmed and published.
const public_id = "9d286ee7e226bf1586"

// Reconciled with a blank note and given a blank comment. Its English title and text were then
// edited to be blank, and that job is open.
const waiting_id = "77d696c0ee53cf1f28"

fn untitled() -> Wording { Wording { ..english("Monday"), title: blank } }

test "an old notice with a blank title stays up, and can be corrected and taken down" {
  play_on_saved_data(() => {
    up = anonymous().send(Server.noticeboard.get(public_id))
    expect up.pair == Pair { welsh: welsh("Llun"), english: untitled() }
    expect up.topic is :roads and "{up.at}" == "2027-01-09T06:29:40.785Z"
    expect anonymous().open_tab("/").texts(css("article p")).has("Bins go out on Monday.")

    tab = officer().open_tab("/board/{public_id}")
    expect tab.texts(css(".history .event")) == [
      "Admin published it",
      "Admin confirmed that both agree",
      "Admin changed its topic or date",
      "Admin drafted it",
    ]
    expect tab.count(css(".history li p:not(details p)")) == 4

    tab.click("Edit the English")
    tab.type("English title", "Bins")
    tab.click("Save")
    elin = editor()
    expect elin.send(Server.detail.get(public_id)).texts.english == english("Monday")
    expect anonymous().send(Server.noticeboard.get(public_id)) == up
    elin.send(Server.publishing.take_down(decision(elin, public_id)))
    expect anonymous().send(Server.noticeboard.get(public_id)) fails e and e.kind is :not_found
  })
}

test "old blank notes still open, and a job whose source is blank can still be closed" {
  play_on_saved_data(() => {
    (tesni, source) = (translator(), Wording { title: blank, body: blank })
    shown = tesni.send(Server.detail.get(waiting_id))
    expect shown.texts.english == source
    expect shown.history.items.filter_map(it => it.note) == [blank, blank]

    typed = Pair { welsh: welsh("Mawrth"), english: source }
    tesni.send(Server.translating.confirm(waiting_id, confirmation(1, 2, typed)))
    expect tesni.send(Server.detail.get(waiting_id)).agreed == typed
  })
}

test "an old notice has no times, and can be given one" {
  play_on_saved_data(() => {
    elin = editor()
    for (id, stage) in [(public_id, "published"), (waiting_id, "into_welsh")] {
      shown = elin.send(Server.detail.get(id))
      expect shown.stage.name == stage and shown.times == Times {} and not shown.is_cancelled
    }

    up = seen_by_visitors(public_id)
    come_down_at(elin, public_id, "03-01T09:05")
    expect up is not none and seen_by_visitors(public_id) == up
    wait_until("03-01T09:05:00")
    expect seen_by_visitors(public_id) is none
  })
}

test "an old notice with a blank title is copied only once that's corrected" {
  play_on_saved_data(() => {
    owen = officer()
    expect copied(owen, each(public_id, waiting_id)) fails e
      and e.message == "This notice has a blank title or text. Correct that before you copy it."
    corrected = Edit.of(some(untitled()), some(english("Monday")))
    _ = owen.send(Server.drafting.revise(public_id, :english, corrected))
    expect owen.send(Server.detail.get(copied(owen, public_id))).texts.english == english("Monday")
  })
}
