import test_tabs { BrowserTab, css }
import server/scenarios { TestClient, becomes_true, wait }
import ./detail
import ./helpers {
  agreed, change_day, confirmation, drafted, editor, officer, pair, translator, welsh,
}
import ./main { play }
import ./sample
import ./translating

with scenarios, test_tabs

const refusal = "The wording has changed since you opened this job, so nothing was confirmed."

// Owen has changed Monday to Tuesday, and Tesni has opened the job and typed its Welsh.
fn job_under_way() -> (TestClient, Text, BrowserTab) {
  (owen, tesni) = (officer(), translator())
  id = agreed(owen, tesni)
  change_day(owen, id, :english, "Monday", "Tuesday")
  tab = tesni.open_tab("/board/{id}/job")
  expect tab.texts(css(".pane.english ins")) == ["Tuesday"]
  expect tab.value("Welsh text") == welsh("Llun").body and not tab.is_visible("English text")
  tab.type("Welsh text", welsh("Mawrth").body)
  (owen, id, tab)
}

test "a translator takes a new notice's job, translates it and confirms, whatever the network does" {
  play(() => {
    (tesni, id) = (translator(), drafted(officer()))
    tab = tesni.open_tab("/board/{id}")
    expect tab.is_visible("Edit the English") and not tab.is_visible("Edit the Welsh")
    tab.click("Take this job")
    tab.click("Give it back")
    tab.click("Take this job")
    tab.click("Translate")
    tab.click("Confirm that both agree")
    expect tab.is_visible("This is required.")
    tab.type("Welsh title", "Biniau")
    tab.type("Welsh text", welsh("Llun").body)
    tab.set_network(each(:ok, :lost_request(1), :lost_reply(1), :repeat(5s)))
    tab.click("Confirm that both agree")
    wait(45s)
    expect tab.address() == "/board/{id}" and tab.count(css(".history li")) == 5
    expect tab.texts(css(".banner strong")) == ["Ready to publish"]
    expect tesni.send(Server.detail.get(id)).agreed == pair("Llun", "Monday")

    tab.visit("/board/{id}/job")
    expect tab.is_visible("There's nothing to translate here now.")
    expect not tab.screen().contains("unsaved") and not tab.screen().contains("Llun")
  })
}

test "a job into English offers only the English, which can be confirmed as it stands" {
  play(() => {
    (owen, tesni) = (officer(), translator())
    id = agreed(owen, tesni)
    change_day(owen, id, :welsh, "Llun", "Llun nesaf")
    tab = tesni.open_tab("/board/{id}/job")
    expect tab.is_visible("English text") and not tab.is_visible("Welsh text")
    tab.click("Confirm that both agree")
    expect owen.send(Server.detail.get(id)).agreed == pair("Llun nesaf", "Monday")
  })
}

test "an edit made meanwhile is refused until it's read, even after a reload" {
  play(() => {
    (owen, id, tab) = job_under_way()
    change_day(owen, id, :english, "Tuesday", "Friday")
    wait(2s)
    if each(false, true) { tab.reload() }
    expect tab.texts(css(".changed del")) == ["Tuesday"]
      and tab.texts(css(".changed ins")) == ["Friday"]
    expect tab.value("Welsh text") == welsh("Mawrth").body
    for _ in 0..2 {
      tab.click("Confirm that both agree")
      expect tab.screen().contains(refusal)
    }

    tab.click("I've read the changes")
    tab.type("Welsh text", welsh("Gwener").body)
    tab.click("Confirm that both agree")
    expect owen.send(Server.detail.get(id)).agreed == pair("Gwener", "Friday")
  })
}

test "an edit that comes before the first keystroke has to be read too" {
  play(() => {
    (owen, tesni) = (officer(), translator())
    id = agreed(owen, tesni)
    change_day(owen, id, :english, "Monday", "Tuesday")
    tab = tesni.open_tab("/board/{id}/job")
    change_day(owen, id, :english, "Tuesday", "Friday")
    wait(2s)
    if each(false, true) { tab.type("Welsh text", welsh("Mawrth").body) }
    tab.click("Confirm that both agree")
    expect tab.screen().contains(refusal)
    expect owen.send(Server.detail.get(id)).agreed == pair("Llun", "Monday")
  })
}

test "reading one edit doesn't excuse the next" {
  play(() => {
    (owen, id, tab) = job_under_way()
    change_day(owen, id, :english, "Tuesday", "Friday")
    wait(2s)
    tab.click("I've read the changes")
    change_day(owen, id, :english, "Friday", "Sunday")
    wait(2s)
    if each(false, true) { tab.reload() }
    expect tab.texts(css(".changed del")) == ["Friday"]
    tab.click("Confirm that both agree")
    expect tab.screen().contains(refusal)
  })
}

test "an edit that overtakes a confirmation on its way has it refused" {
  play(() => {
    (owen, id, tab) = job_under_way()
    tab.set_network(:late_request(2s))
    tab.click("Confirm that both agree")
    change_day(owen, id, :english, "Tuesday", "Friday")
    expect becomes_true(10s, () => tab.screen().contains(refusal))
    expect owen.send(Server.detail.get(id)).agreed == pair("Llun", "Monday")
  })
}

test "a job becomes a reconciliation if the other side is edited meanwhile" {
  play(() => {
    (owen, id, tab) = job_under_way()
    change_day(owen, id, :welsh, "Llun", "Gwener")
    wait(2s)
    expect tab.texts(css(".pane ins")) == ["Gwener", "Tuesday"]
    expect tab.value("Welsh text") == welsh("Mawrth").body
    tab.click("I've read the changes")
    tab.type("Welsh text", welsh("Gwener").body)
    tab.type("English text", "Bins go out on Friday.")
    tab.click("Reconcile and confirm")
    expect tab.is_visible("This is required.")
    tab.type("How did you reconcile them?", "Owen says Friday.")
    tab.click("Reconcile and confirm")
    expect owen.send(Server.detail.get(id)).agreed == pair("Gwener", "Friday")
    expect tab.texts(css("blockquote")) == ["Owen says Friday."]
  })
}

test "if a colleague confirms first, the typing can still be read, and stays out of the next job" {
  play(() => {
    (owen, id, tab) = job_under_way()
    translator(name: "Mair")
      .send(Server.translating.confirm(id, confirmation(1, 2, pair("Maw.", "Tuesday"))))
    wait(2s)
    expect tab.is_visible("There's nothing to translate here now.")
    expect tab.screen().contains(welsh("Mawrth").body)
    change_day(owen, id, :english, "Tuesday", "Friday")
    wait(2s)
    expect tab.value("Welsh text") == welsh("Maw.").body and tab.count(css(".changed")) == 0
  })
}

test "a job that ends and is followed by one the other way, while its tab is hidden, starts afresh" {
  play(() => {
    (owen, id, tab) = job_under_way()
    tab.hide()
    translator(name: "Mair")
      .send(Server.translating.confirm(id, confirmation(1, 2, pair("Maw.", "Tuesday"))))
    change_day(owen, id, :welsh, "Maw.", "Gwener")
    tab.show()
    wait(2s)
    tab.type("English text", "Bins go out on Friday.")
    tab.click("Confirm that both agree")
    expect owen.send(Server.detail.get(id)).agreed == pair("Gwener", "Friday")
  })
}

test "an edit that follows a colleague's confirmation has to be read too" {
  play(() => {
    (owen, id, tab) = job_under_way()
    tab.hide()
    translator(name: "Mair")
      .send(Server.translating.confirm(id, confirmation(1, 2, pair("Mawrth", "Tuesday"))))
    change_day(owen, id, :english, "Tuesday", "Friday")
    tab.show()
    wait(2s)
    tab.click("Confirm that both agree")
    expect owen.send(Server.detail.get(id)).agreed == pair("Mawrth", "Tuesday")
    expect tab.screen().contains(refusal) and tab.texts(css(".changed .change")).size == 2
  })
}

test "Enter in the title confirms nothing, and Start again puts the wording back" {
  play(() => {
    (owen, id, tab) = job_under_way()
    tab.press_in("Welsh title", "enter")
    expect owen.send(Server.detail.get(id)).stage is :into_welsh
    tab.click("Start again")
    tab.click(css("dialog button", text: "Start again"))
    expect tab.value("Welsh text") == welsh("Llun").body
  })
}

test "a figure that's in only one language is pointed out to the translator, and then the editor" {
  play(() => {
    week = sample.week()
    tab = week.tesni.open_tab("/board/{week.bridge}/job")
    warning = "The figures don't match. Only in the Welsh: 12. Only in the English: 19."
    expect tab.texts(css(".figures")) == [warning]
    old_text = tab.value("Welsh text")
    tab.type("Welsh text", old_text.replace("12", "19"))
    expect tab.count(css(".figures")) == 0
    tab.type("Welsh text", old_text)
    tab.click("Confirm that both agree")
    expect week.elin.open_tab("/board/{week.bridge}").texts(css(".figures")) == [warning]
  })
}

test "an editor isn't offered a job's form" {
  play(() => {
    elin = editor()
    tab = elin.open_tab("/board/{drafted(elin)}")
    expect not tab.is_visible("Translate") and not tab.is_visible("Take this job")
    tab.visit("{tab.address()}/job")
    expect tab.is_visible("Only a translator can do that.") and not tab.is_visible("Welsh text")
  })
}
