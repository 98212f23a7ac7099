// Reading and filling in the screens that several files' scenes visit.
import test_tabs { BrowserTab, css }
import server/scenarios { TestClient, wait }

pub const up_field = "Goes up (UK time)"
pub const down_field = "Comes down (UK time, optional)"

// Opens a screen just to read it, since a tab that's left open for days is slow to simulate.
pub fn read_at(
  person: TestClient,
  address: Str,
  read_from: fn(BrowserTab) -> List<Text>,
) -> List<Text> {
  tab = person.open_tab(address)
  lines = read_from(tab)
  tab.close()
  lines
}

pub fn texts_at(person: TestClient, address: Str, selector: Str) -> List<Text> {
  read_at(person, address, tab => tab.texts(css(selector)))
}

// The stage, and then the times and the mark.
pub fn banner(tab: BrowserTab) -> List<Text> {
  wait(2s)
  tab.texts(css(".banner strong, .banner .set-times p"))
}

// The heading of the newest entry, and then what it says of the topic, the date and the times.
pub fn newest_entry(tab: BrowserTab) -> List<Text> {
  wait(2s)
  tab.texts(css(".history li:first-child :is(.event, .details-change, .times-change)"))
}

// The words that are struck out and the words that are added, in one language's pane.
pub fn marked(tab: BrowserTab, language: Str) -> (List<Text>, List<Text>) {
  (tab.texts(css(".pane.{language} del")), tab.texts(css(".pane.{language} ins")))
}

// ## Forms, in either language

pub fn submit(tab: BrowserTab) { tab.click(css("form button.primary")) }

// Opens the form for a schedule, and leaves the focus in its first field.
pub fn open_schedule(tab: BrowserTab) { tab.click(css(".banner button:has(svg):not(.primary)")) }

// Each time is typed in full, as in "2027-03-22T09:00". The form may be open already.
pub fn schedule_by_form(tab: BrowserTab, up: Str, down: Str? = none) {
  if not tab.is_visible(css("[name=up]")) { open_schedule(tab) }
  tab.type(css("[name=up]"), up)
  if down is some(typed) { tab.type(css("[name=down]"), typed) }
  submit(tab)
}
