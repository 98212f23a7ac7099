// Every refusal is in the page's language, whatever the browser's is.
import json
import test_tabs { BrowserTab, css, open_blank_tab }
import server/scenarios { checkpoint, wait }
import ./detail
import ./helpers/accounts { accept, id_of, joined, send_invitation, signed_in }
import ./helpers/notices { agreed, change_day, change_details }
import ./helpers/screens { open_schedule, schedule_by_form, submit }
import ./main { play }
import ./notice { Details }
import ./people

with scenarios, test_tabs

// The browser is set to the other language. Nobody is signed in if `name` is empty.
fn open_in(language: Str, name: Str, path: Str) -> BrowserTab {
  tab = open_blank_tab()
  tab.set_language(if language == "cy" { "en-GB" } else { "cy" })
  if name != "" {
    tab.visit("/board")
    tab.type(css("[name=email]"), "{name}@example.com")
    tab.type(css("[name=password]"), "a-password")
    submit(tab)
  }

  tab.visit("{path}?lang={language}")
  tab
}

// A field's message that has buttons is a question about someone else's change.
fn refusals_on(tab: BrowserTab) -> List<Text> {
  tab.texts(css(".field-error:not(:has(button)), .form-error, #notices, .empty h2"))
}

fn type_date_alone(tab: BrowserTab, field: Str) {
  tab.focus(css(field))
  for key in "03032090".chars { tab.press("{key}") }
}

test "an address with no @ is refused in the page's language, and nothing is sent" {
  (language, message) = each(
    ("cy", "Rhowch gyfeiriad e-bost, fel enw@example.com."),
    ("en-GB", "Enter an email address, such as name@example.com."),
  )

  (name, path, other) =
    each(("", "/board", "password"), ("", "/forgot-password", ""), ("admin", "/people", "name"))
  play(() => {
    (tab, since) = (open_in(language, name, path), checkpoint())
    if other != "" { tab.type(css("[name={other}]"), "Something") }
    tab.type(css("[name=email]"), "mair")
    submit(tab)
    wait(5s)
    expect refusals_on(tab) == [message] and tab.texts(css("form [role=status]")).join("") == ""
    expect signed_in("admin").send(Server.people.list()).size == 1
    expect since.outgoing_calls("MAIL").is_empty()
  })
}

test "a date with no time is refused in the page's language, even where it's optional" {
  set_time_limit(2m)
  (language, message) =
    each(("cy", "Rhowch ddyddiad llawn ac amser."), ("en-GB", "Enter a full date and a time."))

  field = each("[name=up]", "[name=down]")
  play(() => {
    admin = signed_in("admin")
    id = agreed(admin, admin)
    was = admin.send(Server.detail.get(id))
    tab = open_in(language, "admin", "/board/{id}")
    open_schedule(tab)
    if field != "[name=up]" { tab.type(css("[name=up]"), "2027-03-22T09:00") }
    type_date_alone(tab, field)
    submit(tab)
    expect refusals_on(tab) == [message] and admin.send(Server.detail.get(id)) == was

    tab.type(css(field), "2027-04-03T18:00")
    submit(tab)
    expect refusals_on(tab).is_empty() and admin.send(Server.detail.get(id)).stage is :scheduled
  })
}

test "People is refused in the page's language to anyone but an admin" {
  (language, message) = each(
    ("cy", "Does gennych chi ddim caniatâd i wneud hynny."),
    ("en-GB", "You don't have permission to do that."),
  )

  play(() => {
    _ = joined("ann", each(:officer, :translator, :editor))
    expect refusals_on(open_in(language, "ann", "/people")) == [message]
  })
}

// ## Each source of refusals

const catalog: Str = embed "../site/catalogs/cy.json"

// Whether it's one of the catalog's sentences, on that language's side. No browser's own is.
fn is_in(language: Str, refusal: Str) -> Bool {
  // Stet words this one itself, and has "This isn't valid." for it in any other language.
  if refusal.starts_with("This must be a date and time") { return language != "cy" }

  words = refusal.strip_suffix(if language == "cy" { " Cau" } else { " Dismiss" }) else refusal
  json.decode<Map<Text, Text>>(catalog).any((key, welsh) => {
    sentence = if language == "cy" { welsh } else { key.cut_text(": ").1 else key }
    words == sentence.replace("\{count\}", "8")
  })
}

// The browser's tests of a field, Stet's, the app's own, and those of Stet's accounts and server.
type Mistake =
  | empty_address
  | half_an_address
  | address_with_a_space
  | address_that_is_taken
  | address_that_is_huge
  | short_password
  | used_link
  | half_a_date
  | short_year_in_a_date
  | short_year_in_a_time
  | long_year_in_a_time
  | time_that_has_passed
  | blank_comment
  | archiving_what_has_changed
  | editing_what_has_changed
  | withdrawing_what_was_accepted
  | withdrawing_what_has_gone

fn refused_for(mistake: Mistake, language: Str) -> BrowserTab {
  admin = signed_in("admin")
  (id, code) = (agreed(admin, admin), send_invitation(admin, "gwen"))
  tab = open_in(language, "admin", "/board/{id}")
  match mistake {
    :empty_address => invite_by_form(tab, "")
    :half_an_address => invite_by_form(tab, "mair@")
    :address_with_a_space => invite_by_form(tab, "mair jones@example.com")
    :address_that_is_taken => invite_by_form(tab, "admin@example.com")
    :address_that_is_huge => invite_by_form(tab, "{"m".repeat(3_000_000)}@example.com")
    :short_password | :used_link => {
      if mistake is :used_link { expect accept(code) }
      tab.visit("/reset#{code}")
      tab.type(css("[name=password]"), if mistake is :used_link { "a-password" } else { "a" })
      submit(tab)
    }
    :half_a_date | :short_year_in_a_date => {
      tab.click(if language == "cy" { "Pwnc a dyddiad" } else { "Topic and date" })
      if mistake is :half_a_date {
        tab.press_in(css("[type=date]"), "3")
      } else {
        tab.type(css("[type=date]"), "0027-03-22")
      }

      submit(tab)
    }
    :short_year_in_a_time => schedule_by_form(tab, "0027-03-22T09:00")
    :long_year_in_a_time => schedule_by_form(tab, "20277-03-22T09:00")
    :time_that_has_passed => schedule_by_form(tab, "2026-03-22T09:00")
    :blank_comment => {
      tab.type(css(".history textarea"), "\u{200b}")
      tab.click(css(".history form > button"))
    }
    :archiving_what_has_changed => {
      change_details(admin, id, Details { topic: :roads })
      wait(2s)
      tab.click(if language == "cy" { "Archifo" } else { "Archive" })
    }
    :editing_what_has_changed => {
      tab.click(css(".pane.english button"))
      tab.type(css("textarea.body"), "Bins go out on Sunday.")
      change_day(admin, id, :english, "Monday", "Friday")
      wait(2s)
      submit(tab)
    }
    :withdrawing_what_was_accepted | :withdrawing_what_has_gone => {
      tab.visit("/people")
      tab.click(css("[aria-label*='gwen@']"))
      tab.set_network(:late_request(2s))
      tab.click(if language == "cy" { "Tynnu'r gwahoddiad yn ôl" } else { "Withdraw invitation" })
      if mistake is :withdrawing_what_was_accepted {
        expect accept(code)
      } else {
        admin.send(Server.people.withdraw(id_of(admin, "gwen")))
      }

      tab.set_network(:ok)
    }
  }

  wait(5s)
  tab
}

fn invite_by_form(tab: BrowserTab, address: Str) {
  tab.visit("/people")
  tab.type(css("[name=name]"), "Mair")
  tab.paste(css("[name=email]"), address)
  submit(tab)
}

test "each kind of refusal is in the page's language, even once that has been changed" {
  set_time_limit(4m)
  mistake = Mistake.all[each(0..Mistake.all.size)]
  (language, link, other) = each(("cy", "English", "en-GB"), ("en-GB", "Cymraeg", "cy"))
  play(() => {
    tab = refused_for(mistake, language)
    expect not refusals_on(tab).is_empty()
    for refusal in refusals_on(tab) { expect is_in(language, refusal) }

    // A dialog covers the link.
    if tab.count(css("dialog")) > 0 { return }
    tab.click(link)
    expect refusals_on(tab).all(refusal => is_in(other, refusal))
  })
}

test "a question about a colleague's edit still has to be answered after a change of language" {
  play(() => {
    tab = refused_for(:editing_what_has_changed, "en-GB")
    tab.click("Cymraeg")
    submit(tab)
    expect tab.count(css(".field-error button")) == 2
    expect signed_in("admin").open_tab(tab.address()).texts(css(".pane ins")) == ["Friday"]
  })
}
