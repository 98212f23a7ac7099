// Reading and filling in the screens that several files' scenes visit.
import test_tabs { BrowserTab, css }
import server/scenarios { wait }

pub const up_field = "Goes up (UK time)"
pub const down_field = "Comes down (UK time, optional)"

// The stage, and then the times and the mark.
pub fn banner(tab: BrowserTab) -> List<Text> {
  wait(2s)
  tab.texts(css(".banner strong, .banner .set-times p"))
}

// The heading of the newest entry, and then what it says of the topic, the date and the times.
pub fn newest_entry(tab: BrowserTab) -> List<Text> {
  wait(2s)
  tab.texts(css(".history li:first-child :is(.event, .details-change, .times-change)"))
}

// The words that are struck out and the words that are added, in one language's pane.
pub fn marked(tab: BrowserTab, language: Str) -> (List<Text>, List<Text>) {
  (tab.texts(css(".pane.{language} del")), tab.texts(css(".pane.{language} ins")))
}
