// A title is one line.
import calls { Edit }
import test_tabs { css }
import server/scenarios { Call, TestClient }
import ../share/wording { Pair, Wording }
import ./board
import ./detail
import ./drafting
import ./helpers/accounts { signed_in }
import ./helpers/notices { confirmation, drafted, drafting_in, english, welsh }
import ./main { play }
import ./notice { Details }
import ./translating

with scenarios, test_tabs

pub const one_line = "A title is one line. Take out the line break."

// As they're written in JSON.
const breaks: [Str] = [`\u000a`, `\u000b`, `\u000c`, `\u000d`, `\u0085`, `\u2028`, `\u2029`]

// Sends `typed` as a draft, an edit, a translation and either side of a reconciliation, and returns
// each message. It replaces an @ in the request, since the type wouldn't let a test send U+000A.
fn messages_for(admin: TestClient, typed: Wording, at_sign: Str) -> List<Text> {
  ids = List.filled_by(4, _ => drafted(admin))
  for id in ids[2..] {
    _ = admin.send(Server.drafting.revise(id, :welsh, Edit.of(none, some(welsh("Llun")))))
  }

  edited = Edit.of(some(english("Monday")), some(typed))
  in_welsh = Pair { welsh: typed, english: english("Monday") }
  in_english = Pair { welsh: welsh("Llun"), english: typed }
  requests = [
    admin.new_call(drafting_in(:english, typed, Details {})),
    admin.new_call(Server.drafting.revise(ids[0], :english, edited)),
    admin.new_call(Server.translating.confirm(ids[1], confirmation(0, 1, in_welsh))),
    admin.new_call(Server.translating.confirm(ids[2], confirmation(1, 1, in_welsh, note: "a"))),
    admin.new_call(Server.translating.confirm(ids[3], confirmation(1, 1, in_english, note: "a"))),
  ]

  requests.map(call => {
    before = everything(admin)
    reply = Call { ..call, body: call.body.replace("@", at_sign) }.send()
    expect (everything(admin) == before) == (reply.status() == 400)
    if reply.status() == 200 { "saved" } else { reply.text_at("message") }
  })
}

fn everything(person: TestClient) -> List<detail.Detail> {
  person.send(Server.board.open_work()).map(card => person.send(Server.detail.get(card.id)))
}

test "a title with a line break is refused everywhere, and adds to no history" {
  title = each("Road closure@Mill Bridge", "Road closure@", "@")
  play(() => {
    typed = Wording { title, body: "Closed." }
    for message in messages_for(signed_in("admin"), typed, breaks[each(0..breaks.size)]) {
      expect message == one_line
    }
  })
}

test "a title may have a space or a tab, and a text may have any line break" {
  play(() => {
    typed = Wording { title: each("Road closure Mill Bridge", "Road closure\tMill"), body: "A@B" }
    expect messages_for(signed_in("admin"), typed, breaks.join("")).all(it => it == "saved")
  })
}

test "each form says which title has a line break, in the page's language" {
  (screen, opener, language, message) = each(
    ("/draft", "input[value=english]", "en-GB", one_line),
    ("/board/ID", ".pane.english button", "en-GB", one_line),
    ("/board/ID/job", "input.title", "cy", "Un llinell yw teitl. Tynnwch y toriad llinell."),
  )

  play(() => {
    admin = signed_in("admin")
    tab = admin.open_tab("{screen.replace("ID", drafted(admin))}?lang={language}")
    tab.click(css(opener))
    tab.type(css("textarea.body"), "Closed.")
    tab.type(css("input.title"), "")
    tab.paste(css("input.title"), "Road closure\u{b}Mill Bridge")
    tab.click(css("form button.primary"))
    expect tab.texts(css(".field-error")) == [message] and tab.is_focused(css("input.title"))
  })
}
