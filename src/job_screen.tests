import test_tabs { BrowserTab, css }
import server/scenarios { TestClient, becomes_true, wait }
import ../share/wording { Language, Pair }
import ./detail
import ./drafting
import ./helpers/accounts { editor, officer, translator }
import ./helpers/notices {
  agreed, change_day, confirmation, decision, drafted, pair, reword, welsh,
}
import ./helpers/sample
import ./main { play }
import ./publishing
import ./translating

with scenarios, test_tabs

const refusal = "The wording has changed since you opened this job, so nothing was confirmed."

// Owen has changed Monday to Tuesday, and Tesni has opened the job and typed its Welsh.
fn job_under_way() -> (TestClient, Text, BrowserTab) {
  (owen, tesni) = (officer(), translator())
  id = agreed(owen, tesni)
  change_day(owen, id, :english, "Monday", "Tuesday")
  tab = tesni.open_tab("/board/{id}/job")
  expect tab.texts(css(".pane.english ins")) == ["Tuesday"]
  expect tab.value("Welsh text") == welsh("Llun").body and not tab.is_visible("English text")
  tab.type("Welsh text", welsh("Mawrth").body)
  (owen, id, tab)
}

test "a translator takes a new notice's job, translates it and confirms, whatever the network does" {
  play(() => {
    (tesni, id) = (translator(), drafted(officer()))
    tab = tesni.open_tab("/board/{id}")
    expect tab.is_visible("Edit the English") and not tab.is_visible("Edit the Welsh")
    tab.click("Take this job")
    tab.click("Give it back")
    tab.click("Take this job")
    tab.click("Translate")
    tab.click("Confirm that both agree")
    expect tab.is_visible("This is required.")
    tab.type("Welsh title", "Biniau")
    tab.type("Welsh text", welsh("Llun").body)
    tab.set_network(each(:ok, :lost_request(1), :lost_reply(1), :repeat(5s)))
    tab.click("Confirm that both agree")
    wait(45s)
    expect tab.address() == "/board/{id}" and tab.count(css(".history li")) == 5
    expect tab.texts(css(".banner strong")) == ["Ready to publish"]
    expect tesni.send(Server.detail.get(id)).agreed == pair("Llun", "Monday")

    tab.visit("/board/{id}/job")
    expect tab.is_visible("There's nothing to translate here now.")
    expect not tab.screen().contains("unsaved") and not tab.screen().contains("Llun")
  })
}

test "a job into English offers only the English, which can be confirmed as it stands" {
  play(() => {
    (owen, tesni) = (officer(), translator())
    id = agreed(owen, tesni)
    change_day(owen, id, :welsh, "Llun", "Llun nesaf")
    tab = tesni.open_tab("/board/{id}/job")
    expect tab.is_visible("English text") and not tab.is_visible("Welsh text")
    tab.click("Confirm that both agree")
    expect owen.send(Server.detail.get(id)).agreed == pair("Llun nesaf", "Monday")
  })
}

test "a confirmation is refused until an edit made meanwhile is read, even after a reload" {
  play(() => {
    (owen, id, tab) = job_under_way()
    change_day(owen, id, :english, "Tuesday", "Friday")
    wait(2s)
    if each(false, true) { tab.reload() }
    expect tab.texts(css(".changed del")) == ["Tuesday"]
      and tab.texts(css(".changed ins")) == ["Friday"]
    expect tab.value("Welsh text") == welsh("Mawrth").body
    for _ in 0..2 {
      tab.click("Confirm that both agree")
      expect tab.screen().contains(refusal)
    }

    tab.click("I've read the changes")
    tab.type("Welsh text", welsh("Gwener").body)
    tab.click("Confirm that both agree")
    expect owen.send(Server.detail.get(id)).agreed == pair("Gwener", "Friday")
  })
}

test "a translator has to read an edit that comes before their first keystroke" {
  play(() => {
    (owen, tesni) = (officer(), translator())
    id = agreed(owen, tesni)
    change_day(owen, id, :english, "Monday", "Tuesday")
    tab = tesni.open_tab("/board/{id}/job")
    change_day(owen, id, :english, "Tuesday", "Friday")
    wait(2s)
    if each(false, true) { tab.type("Welsh text", welsh("Mawrth").body) }
    tab.click("Confirm that both agree")
    expect tab.screen().contains(refusal)
    expect owen.send(Server.detail.get(id)).agreed == pair("Llun", "Monday")
  })
}

test "an edit is shown whole if the wording that was read has left the history's first page" {
  play(() => {
    (owen, id, tab) = job_under_way()
    for _ in 0..50 { owen.send(Server.drafting.comment(id, "Noted.")) }
    change_day(owen, id, :english, "Tuesday", "Friday")
    wait(2s)
    expect tab.texts(css(".changed .wording p")) == ["Bins go out on Friday."]
    tab.click("Confirm that both agree")
    expect tab.screen().contains(refusal)
  })
}

test "a translator who has read one edit still has to read the next" {
  play(() => {
    (owen, id, tab) = job_under_way()
    change_day(owen, id, :english, "Tuesday", "Friday")
    wait(2s)
    tab.click("I've read the changes")
    change_day(owen, id, :english, "Friday", "Sunday")
    wait(2s)
    if each(false, true) { tab.reload() }
    expect tab.texts(css(".changed del")) == ["Friday"]
    tab.click("Confirm that both agree")
    expect tab.screen().contains(refusal)
  })
}

test "an edit that overtakes a confirmation on its way has it refused" {
  play(() => {
    (owen, id, tab) = job_under_way()
    tab.set_network(:late_request(2s))
    tab.click("Confirm that both agree")
    change_day(owen, id, :english, "Tuesday", "Friday")
    expect becomes_true(10s, () => tab.screen().contains(refusal))
    expect owen.send(Server.detail.get(id)).agreed == pair("Llun", "Monday")
  })
}

test "a job becomes a reconciliation if the other side is edited meanwhile" {
  play(() => {
    (owen, id, tab) = job_under_way()
    change_day(owen, id, :welsh, "Llun", "Gwener")
    wait(2s)
    expect tab.texts(css(".pane ins")) == ["Gwener", "Tuesday"]
    expect tab.value("Welsh text") == welsh("Mawrth").body
    tab.click("I've read the changes")
    tab.type("Welsh text", welsh("Gwener").body)
    tab.type("English text", "Bins go out on Friday.")
    tab.click("Reconcile and confirm")
    expect tab.is_visible("This is required.")
    tab.type("How did you reconcile them?", "Owen says Friday.")
    tab.click("Reconcile and confirm")
    expect owen.send(Server.detail.get(id)).agreed == pair("Gwener", "Friday")
    expect tab.texts(css("blockquote")) == ["Owen says Friday."]
  })
}

test "if a colleague confirms first, the typing can still be read, and stays out of the next job" {
  play(() => {
    (owen, id, tab) = job_under_way()
    translator(name: "Mair")
      .send(Server.translating.confirm(id, confirmation(1, 2, pair("Maw.", "Tuesday"))))
    wait(2s)
    expect tab.is_visible("There's nothing to translate here now.")
    expect tab.screen().contains(welsh("Mawrth").body)
    change_day(owen, id, :english, "Tuesday", "Friday")
    wait(2s)
    expect tab.value("Welsh text") == welsh("Maw.").body
    expect tab.texts(css(".changed del")) == ["Llun", "Tuesday"]
  })
}

test "a job that ends and is followed by one the other way, while its tab is hidden, starts afresh" {
  play(() => {
    (owen, id, tab) = job_under_way()
    tab.hide()
    translator(name: "Mair")
      .send(Server.translating.confirm(id, confirmation(1, 2, pair("Maw.", "Tuesday"))))
    change_day(owen, id, :welsh, "Maw.", "Gwener")
    tab.show()
    wait(2s)
    tab.click("I've read the changes")
    tab.type("English text", "Bins go out on Friday.")
    tab.click("Confirm that both agree")
    expect owen.send(Server.detail.get(id)).agreed == pair("Gwener", "Friday")
  })
}

test "a translator has to read an edit that follows a colleague's confirmation" {
  play(() => {
    (owen, id, tab) = job_under_way()
    tab.hide()
    translator(name: "Mair")
      .send(Server.translating.confirm(id, confirmation(1, 2, pair("Mawrth", "Tuesday"))))
    change_day(owen, id, :english, "Tuesday", "Friday")
    tab.show()
    wait(2s)
    tab.click("Confirm that both agree")
    expect owen.send(Server.detail.get(id)).agreed == pair("Mawrth", "Tuesday")
    expect tab.screen().contains(refusal) and tab.texts(css(".changed .change")).size == 2
  })
}

test "Enter in the title confirms nothing, and Start again puts the wording back" {
  play(() => {
    (owen, id, tab) = job_under_way()
    tab.press_in("Welsh title", "enter")
    expect owen.send(Server.detail.get(id)).stage is :into_welsh
    tab.click("Start again")
    tab.click(css("dialog button", text: "Start again"))
    expect tab.value("Welsh text") == welsh("Llun").body
  })
}

test "a figure that's in only one language is pointed out to the translator, and then the editor" {
  play(() => {
    week = sample.week()
    tab = week.tesni.open_tab("/board/{week.bridge}/job")
    warning = "The figures don't match. Only in the Welsh: 12. Only in the English: 19."
    expect tab.texts(css(".figures")) == [warning]
    old_text = tab.value("Welsh text")
    tab.type("Welsh text", old_text.replace("12", "19"))
    expect tab.count(css(".figures")) == 0
    tab.type("Welsh text", old_text)
    tab.click("Confirm that both agree")
    expect week.elin.open_tab("/board/{week.bridge}").texts(css(".figures")) == [warning]
  })
}

test "an editor isn't offered a job's form" {
  play(() => {
    elin = editor()
    tab = elin.open_tab("/board/{drafted(elin)}")
    expect not tab.is_visible("Translate") and not tab.is_visible("Take this job")
    tab.visit("{tab.address()}/job")
    expect tab.is_visible("Only a translator can do that.") and not tab.is_visible("Welsh text")
  })
}

// ## Whatever happens while the screen is open

type Happening =
  | an_edit(Language)
  | colleague_confirms
  | archived_for_a_while
  | she_types
  | she_starts_again
  | she_reads
  | she_looks_away

type Happenings = List<Happening> where it.size <= 8

test "a confirmation is accepted just when no wording has changed since it was opened or read" (
  happenings: Happenings,
) {
  set_time_limit(2m)
  play(() => confirm_after(happenings))
}

// The test above generates few runs, so this tries every pair.
test "after any two happenings, a confirmation is accepted just when no change of wording is unread" {
  set_time_limit(2m)
  kinds: List<Happening> = [
    :an_edit(:welsh),
    :an_edit(:english),
    :colleague_confirms,
    :archived_for_a_while,
    :she_types,
    :she_starts_again,
    :she_reads,
    :she_looks_away,
  ]

  happenings = [kinds[each(0..kinds.size)], kinds[each(0..kinds.size)]]
  play(() => confirm_after(happenings))
}

fn confirm_after(happenings: [Happening]) {
  (owen, tesni, mair, elin) = (officer(), translator(), translator(name: "Mair"), editor())
  id = agreed(owen, mair)
  reword(owen, id, :english, ".", " too.")
  tab = tesni.open_tab("/board/{id}/job")
  var has_unread = false
  for happening in happenings {
    match happening {
      :an_edit(language) => {
        reword(owen, id, language, ".", " too.")
        has_unread = true
      }
      :colleague_confirms => confirm_as_it_stands(mair, id)
      :archived_for_a_while => {
        elin.send(Server.publishing.archive(decision(elin, id)))
        wait(2s)
        elin.send(Server.publishing.restore(decision(elin, id)))
      }
      :she_looks_away => tab.hide()
      :she_types => {
        title = css(".pane.welsh input")
        if has_on_return(tab, title) { tab.type(title, "Ailgylchu") }
      }
      :she_starts_again => if has_on_return(tab, "Start again") {
        tab.click("Start again")
        tab.click(css("dialog button", text: "Start again"))
      }
      :she_reads => if has_on_return(tab, "I've read the changes") {
        tab.click("I've read the changes")
        has_unread = false
      }
    }

    wait(2s)
  }

  before = owen.send(Server.detail.get(id))
  if before.job is none { return }
  if has_on_return(tab, "How did you reconcile them?") {
    tab.type("How did you reconcile them?", "Kept both.")
  }

  tab.click(css("form footer .primary"))
  is_accepted = owen.send(Server.detail.get(id)).agreement_count > before.agreement_count
  expect is_accepted == not has_unread
}

fn has_on_return(tab: BrowserTab, control: Str) -> Bool {
  tab.show()
  wait(2s)
  tab.is_visible(control)
}

fn confirm_as_it_stands(person: TestClient, id: Str) {
  shown = person.send(Server.detail.get(id))
  if shown.job is none { return }
  both = Pair { welsh: shown.texts.welsh else never, english: shown.texts.english else never }
  sent = confirmation(shown.versions.welsh, shown.versions.english, both, note: "Kept both.")
  person.send(Server.translating.confirm(id, sent))
}
