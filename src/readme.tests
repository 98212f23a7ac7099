// The example in README.md, step by step. Change the two together.
import test_tabs { css, open_tab }
import server/scenarios { anonymous }
import ./helpers/accounts { sign_in_by_form }
import ./helpers/screens { banner, marked, texts_at }
import ./main { play }

test "a notice is drafted, confirmed, published and edited, and visitors keep the published pair"
    with scenarios, test_tabs {
  play(() => {
    tab = open_tab("/")
    tab.click("Staff")
    sign_in_by_form(tab, "admin", "a-password")

    tab.click("Draft a notice")
    tab.click("English")
    tab.type("English title", "Bins")
    tab.type("English text", "Bins go out on Monday.")
    tab.click("Send for translation")
    expect banner(tab) == ["English → Welsh"]

    tab.click("Translate")
    tab.type("Welsh title", "Biniau")
    tab.type("Welsh text", "Biniau allan ddydd Llun.")
    tab.click("Confirm that both agree")
    expect banner(tab) == ["Ready to publish"]

    tab.click("Publish")
    expect banner(tab) == ["Published"]

    tab.click("Edit the English")
    tab.type("English text", "Bins go out on Friday.")
    tab.click("Save")
    expect banner(tab) == ["English → Welsh"] and marked(tab, "english") == (["Monday"], ["Friday"])

    tab.click("Public page")
    published: List<Text> = ["Biniau allan ddydd Llun.", "Bins go out on Monday."]
    expect tab.texts(css("article p")) == published
    expect texts_at(anonymous(), "/", "article p") == published
  })
}
