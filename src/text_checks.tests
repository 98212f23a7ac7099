// What's refused of the text that people type.
import calls { Edit }
import test_tabs { css }
import unicode
import server/scenarios { Call, TestClient }
import ../share/wording { Pair, Wording }
import ./board
import ./detail
import ./drafting
import ./glossary
import ./helpers/accounts { officer, signed_in, translator }
import ./helpers/notices { confirmation, drafted, drafting_in, english, pair, welsh }
import ./main { play }
import ./notice { Details }
import ./translating
import ./people

const no_title = "Enter a title of up to 150 characters."
const no_text = "Enter a text of up to 4,000 characters."
const no_note = "Enter a note of up to 1,000 characters."
const one_line = "A title is one line. Take out the line break."

fn edited_on_both_sides(person: TestClient) -> Text {
  id = drafted(person)
  _ = person.send(Server.drafting.revise(id, :welsh, Edit.of(none, some(welsh("Llun")))))
  id
}

// The requests that send `typed` as a draft in either language, an edit, a translation and either
// side of a reconciliation. Each is for a notice of its own.
fn ways_to_write(admin: TestClient, typed: Wording) -> List<Call> {
  edited = Edit.of(some(english("Monday")), some(typed))
  in_welsh = Pair { welsh: typed, english: english("Monday") }
  in_english = Pair { welsh: welsh("Llun"), english: typed }
  reconciliations = [in_welsh, in_english].map(both => {
    sent = confirmation(1, 1, both, note: "a")
    admin.new_call(Server.translating.confirm(edited_on_both_sides(admin), sent))
  })

  [
    admin.new_call(drafting_in(:welsh, typed, Details {})),
    admin.new_call(drafting_in(:english, typed, Details {})),
    admin.new_call(Server.drafting.revise(drafted(admin), :english, edited)),
    admin.new_call(Server.translating.confirm(drafted(admin), confirmation(0, 1, in_welsh))),
  ] + reconciliations
}

// Puts `text` into the request's JSON, since the types wouldn't let a test build what they refuse.
// Returns the status, and the message or else "saved".
fn send_with(request: Call, text: Str, in_place_of: Str = "@") -> (Int, Text) {
  reply = Call { ..request, body: request.body.replace(in_place_of, text) }.send()
  (reply.status(), if reply.status() == 200 { "saved" } else { reply.text_at("message") })
}

// ## Text that looks blank

test "a title, a text or a note that looks blank is refused, and adds to no history"
    with scenarios {
  play(() => {
    (owen, tesni) = (officer(), translator())
    untitled = Wording { ..english("Monday"), title: "\u{200b}" }
    expect owen.send(drafting_in(:english, untitled, Details {})) fails e and e.message == no_title
    expect owen.send(Server.board.open_work()).is_empty()

    id = edited_on_both_sides(owen)
    before = owen.send(Server.detail.get(id))
    emptied = Wording { ..english("Monday"), body: "\u{ad} \u{2060}" }
    editing = Server.drafting.revise(id, :english, Edit.of(some(english("Monday")), some(emptied)))
    expect owen.send(editing) fails e and e.message == no_text
    reconciled = confirmation(1, 1, pair("Llun", "Monday"), note: "\u{200b}")
    expect tesni.send(Server.translating.confirm(id, reconciled)) fails e and e.message == no_note
    expect owen.send(Server.detail.get(id)) == before and before.job == some(:reconcile)
  })
}

test "invisible characters among visible ones are kept" with scenarios {
  play(() => {
    (owen, typed) = (officer(), Wording { title: "Dŵr\u{200b}", body: "\u{feff}Dim dŵ\u{ad}r" })
    id = owen.send(drafting_in(:welsh, typed, Details {}))
    expect owen.send(Server.detail.get(id)).texts.welsh == typed
  })
}

const invisible: List<Text> = [
  " ", "\u{a0}", "\u{3000}", "\u{ad}", "\u{200b}", "\u{200c}", "\u{200d}", "\u{200e}", "\u{200f}",
  "\u{2060}", "\u{feff}", "\u{202e}", "\u{3164}", "\u{fe0f}", "\u{e0041}", "\u{1}", "\u{7f}",
]

test "any run of invisible characters looks blank, until one that's visible is put in it" (
  before: List<u8>,
  after: List<u8>,
) {
  runs = [before, after].map(picks => picks.map(it => invisible[it % invisible.size]).join(""))
  expect looks_blank(runs.join(""))
  for visible in ["a", "ŵ", "7", ".", "£", "🐉"] { expect not looks_blank(runs.join(visible)) }
}

expect looks_blank(invisible.join("\n"))

test "of the first 256 characters, just the controls, the spaces and the soft hyphen look blank" {
  char = Char(u8(each(0..256)))
  expect looks_blank("{char}")
    == (unicode.category(char) is :control or " \u{a0}\u{ad}".contains("{char}"))
}

// Sends `text` in each place that takes one, and returns each status and message.
fn replies_to(text: Str, admin: TestClient) -> List<(Int, Text)> {
  var requests = ways_to_write(admin, Wording { title: "@", body: "a" })
  requests.extend(ways_to_write(admin, Wording { title: "a", body: "@" }))
  (id, noted) = (edited_on_both_sides(admin), confirmation(1, 1, pair("Llun", "Monday"), note: "@"))
  requests.extend([
    admin.new_call(Server.translating.confirm(id, noted)),
    admin.new_call(Server.drafting.comment(id, "@")),
    admin.new_call(Server.glossary.add("@", "a")),
    admin.new_call(Server.glossary.add("a", "@")),
  ])

  requests.map(request => send_with(request, text))
}

test "text that looks blank is refused everywhere, just as an empty one is" with scenarios {
  play(() => {
    admin = signed_in("admin")
    when_empty = replies_to("", admin)
    expect when_empty.all(((status, _)) => status == 400)
    expect replies_to(each("\u{200b}", "\u{ad} \u{2060}"), admin) == when_empty
  })
}

test "each form says which field looks blank, and saves once it's filled in"
    with scenarios, test_tabs {
  (screen, field, button, message) = each(
    ("/draft", "English title", "Send for translation", no_title),
    ("/board/ID", "English text", "Save", no_text),
    ("/board/ID", "Your comment", "Add comment", no_note),
    ("/board/ID/job", "Welsh title", "Reconcile and confirm", no_title),
    ("/board/ID/job", "English title", "Reconcile and confirm", no_title),
    ("/board/ID/job", "How did you reconcile them?", "Reconcile and confirm", no_note),
  )

  play(() => {
    admin = signed_in("admin")
    id = edited_on_both_sides(admin)
    tab = admin.open_tab("{screen.replace("ID", id)}")
    if screen == "/draft" { tab.click(css("input[value=english]")) }
    if button == "Save" { tab.click("Edit the English") }
    for other in ["English text", "How did you reconcile them?"] {
      if tab.is_visible(other) { tab.type(other, "Something") }
    }

    before = admin.send(Server.board.open_work())
    tab.type(field, "\u{200b}")
    tab.click(button)
    expect admin.send(Server.board.open_work()) == before
    expect tab.texts(css(".field-error")) == [message] and tab.is_focused(field)

    tab.type(field, "Something")
    tab.click(button)
    expect admin.send(Server.board.open_work()) != before
  })
}

// ## Line breaks

// As they're written in JSON.
const breaks: [Str] = [`\u000a`, `\u000b`, `\u000c`, `\u000d`, `\u0085`, `\u2028`, `\u2029`]

// Returns the message for each way to write `typed`, having checked that just a refusal saves
// nothing.
fn messages_for(admin: TestClient, typed: Wording, at_sign: Str) -> List<Text> {
  ways_to_write(admin, typed).map(request => {
    before = everything(admin)
    (status, message) = send_with(request, at_sign)
    expect (everything(admin) == before) == (status == 400)
    message
  })
}

fn everything(person: TestClient) -> List<detail.Detail> {
  person.send(Server.board.open_work()).map(card => person.send(Server.detail.get(card.id)))
}

test "a title with a line break is refused everywhere, and adds to no history" with scenarios {
  title = each("Road closure@Mill Bridge", "Road closure@", "@")
  play(() => {
    typed = Wording { title, body: "Closed." }
    for message in messages_for(signed_in("admin"), typed, breaks[each(0..breaks.size)]) {
      expect message == one_line
    }
  })
}

test "a title may have a space or a tab, and a text may have any line break" with scenarios {
  play(() => {
    typed = Wording { title: each("Road closure Mill Bridge", "Road closure\tMill"), body: "A@B" }
    expect messages_for(signed_in("admin"), typed, breaks.join("")).all(it => it == "saved")
  })
}

test "each form says which title has a line break, in the page's language"
    with scenarios, test_tabs {
  (screen, opener, language, message) = each(
    ("/draft", "input[value=english]", "en-GB", one_line),
    ("/board/ID", ".pane.english button", "en-GB", one_line),
    ("/board/ID/job", "input.title", "cy", "Un llinell yw teitl. Tynnwch y toriad llinell."),
  )

  play(() => {
    admin = signed_in("admin")
    tab = admin.open_tab("{screen.replace("ID", drafted(admin))}?lang={language}")
    tab.click(css(opener))
    tab.type(css("textarea.body"), "Closed.")
    tab.type(css("input.title"), "")
    tab.paste(css("input.title"), "Road closure\u{b}Mill Bridge")
    tab.click(css("form button.primary"))
    expect tab.texts(css(".field-error")) == [message] and tab.is_focused(css("input.title"))
  })
}

test "a notice isn't copied with an old flaw in either language, and a blank is named first" {
  fit: Wording? = each(none, some(welsh("Llun")))
  broken = Wording { title: "Road closure\u{2028}Mill Bridge", body: "Closed." }
  blank = each(Wording { title: "\u{200b}", body: "a" }, Wording { title: "a", body: "\u{200b}" })
  check_fit_to_copy(fit, fit)
  for (flawed, other, why) in [
    (broken, fit, "A title is one line, and this notice's isn't."),
    (blank, fit, "This notice has a blank title or text."),
    (blank, some(broken), "This notice has a blank title or text."),
  ] {
    expect check_fit_to_copy(flawed, other) fails e and e.message.starts_with(why)
    expect check_fit_to_copy(other, flawed) fails e and e.message.starts_with(why)
  }
}

// ## Lengths

test "a title has up to 150 characters, and one that's too long is told of its line break first"
    with scenarios {
  (title, expected) = each(
    ("ŵ".repeat(150), "saved"),
    ("ŵ".repeat(151), no_title),
    ("{"ŵ".repeat(149)}\u{2028}", one_line),
    ("{"ŵ".repeat(150)}\u{2028}ŵ", one_line),
  )

  play(() => {
    typed = Wording { title: "@", body: "Closed." }
    for message in messages_for(signed_in("admin"), typed, title) { expect message == expected }
  })
}

test "a text has up to 4,000 characters" with scenarios {
  (size, expected) = each((4_000, "saved"), (4_001, no_text))
  play(() => {
    typed = Wording { title: "Road closure", body: "@" }
    for message in messages_for(signed_in("admin"), typed, "ŵ".repeat(size)) {
      expect message == expected
    }
  })
}

test "an invitation's name has up to 100 characters" with scenarios {
  play(() => {
    request =
      signed_in("admin").new_call(Server.people.invite("NAME", "mair@example.com", :officer))
    expect send_with(request, "ŵ".repeat(101), in_place_of: "NAME")
      == (400, "Enter a name of up to 100 characters.")
    expect send_with(request, "ŵ".repeat(100), in_place_of: "NAME") == (200, "saved")
  })
}

test "a comment has up to 1,000 characters, and one that's cut to fit is added once"
    with scenarios, test_tabs {
  play(() => {
    owen = officer()
    tab = owen.open_tab("/board/{drafted(owen)}")
    tab.type("Your comment", "ŵ".repeat(1_001))
    tab.click("Add comment")
    expect tab.texts(css(".history textarea + .field-error")) == [no_note]
    expect tab.count(css("blockquote")) == 0

    tab.type("Your comment", "ŵ".repeat(1_000))
    tab.click("Add comment")
    expect tab.texts(css("blockquote")) == ["ŵ".repeat(1_000)]
    expect tab.value("Your comment") == "" and tab.count(css(".field-error")) == 0
  })
}

test "a glossary term has up to 80 characters, and a word among them" with scenarios, test_tabs {
  play(() => {
    tab = translator().open_tab("/glossary")
    for (term, refusal) in [
      ("ŵ".repeat(80), ""),
      ("ŵ".repeat(81), "Enter a term of up to 80 characters."),
      ("!!", "A term needs a word in each language."),
    ] {
      tab.type("Welsh term", term)
      tab.type("English term", "y")
      tab.click("Add term")
      expect tab.texts(css(".field-error, .form-error")).join("") == refusal
      expect tab.texts(css("td [lang=cy]")) == ["ŵ".repeat(80)]
    }
  })
}
