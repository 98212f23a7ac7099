// Every refusal is in the page's language, whatever the browser's is.
import test_tabs { BrowserTab, css, open_blank_tab }
import server/scenarios { checkpoint, wait }
import ./account { signed_in }
import ./detail
import ./helpers { agreed }
import ./main { play }
import ./people { invited }

with scenarios, test_tabs

// The browser is set to the other language. Nobody is signed in if `name` is empty.
fn open_in(language: Str, name: Str, path: Str) -> BrowserTab {
  tab = open_blank_tab()
  tab.set_language(if language == "cy" { "en-GB" } else { "cy" })
  if name != "" {
    tab.visit("/board")
    tab.type(css("[name=email]"), "{name}@example.com")
    tab.type(css("[name=password]"), "a-password")
    submit(tab)
  }

  tab.visit("{path}?lang={language}")
  tab
}

fn submit(tab: BrowserTab) { tab.click(css("form button.primary")) }

fn refusals_on(tab: BrowserTab) -> List<Text> {
  tab.texts(css(".field-error, .form-error, #notices, .empty h2"))
}

// Opens the form for a schedule, and leaves the focus in its first field.
fn open_schedule(tab: BrowserTab) { tab.click(css(".banner button:has(svg):not(.primary)")) }

fn type_date_alone(tab: BrowserTab, field: Str) {
  tab.focus(css(field))
  for key in "03032090".chars { tab.press("{key}") }
}

test "case 5: an address with no @ is refused in the page's language, and nothing is sent" {
  (language, message) = each(
    ("cy", "Rhowch gyfeiriad e-bost, fel enw@example.com."),
    ("en-GB", "Enter an email address, such as name@example.com."),
  )

  (name, path, other) =
    each(("", "/board", "password"), ("", "/forgot-password", ""), ("admin", "/people", "name"))
  play(() => {
    (tab, since) = (open_in(language, name, path), checkpoint())
    if other != "" { tab.type(css("[name={other}]"), "Something") }
    tab.type(css("[name=email]"), "mair")
    submit(tab)
    wait(5s)
    expect refusals_on(tab) == [message] and tab.texts(css("form [role=status]")).join("") == ""
    expect signed_in("admin").send(Server.people.list()).size == 1
    expect since.outgoing_calls("MAIL").is_empty()
  })
}

test "case 5: a date with no time is refused in the page's language, even where it's optional" {
  set_time_limit(2m)
  (language, message) =
    each(("cy", "Rhowch ddyddiad llawn ac amser."), ("en-GB", "Enter a full date and a time."))

  field = each("[name=up]", "[name=down]")
  play(() => {
    admin = signed_in("admin")
    id = agreed(admin, admin)
    was = admin.send(Server.detail.get(id))
    tab = open_in(language, "admin", "/board/{id}")
    open_schedule(tab)
    if field != "[name=up]" { tab.type(css("[name=up]"), "2027-03-22T09:00") }
    type_date_alone(tab, field)
    submit(tab)
    expect refusals_on(tab) == [message] and admin.send(Server.detail.get(id)) == was

    tab.type(css(field), "2027-04-03T18:00")
    submit(tab)
    expect refusals_on(tab).is_empty() and admin.send(Server.detail.get(id)).stage is :scheduled
  })
}

test "case 5: People is refused in the page's language to anyone but an admin" {
  (language, message) = each(
    ("cy", "Does gennych chi ddim caniatâd i wneud hynny."),
    ("en-GB", "You don't have permission to do that."),
  )

  play(() => {
    _ = invited("ann", each(:officer, :translator, :editor))
    expect refusals_on(open_in(language, "ann", "/people")) == [message]
  })
}
