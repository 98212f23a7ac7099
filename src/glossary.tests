import test_tabs { css }
import server/scenarios
import ./helpers/accounts { officer, translator }
import ./helpers/sample
import ./main { play }

with scenarios, test_tabs

test "a translator adds and removes terms, which others can only read" {
  play(() => {
    (owen, tab) = (officer(), translator().open_tab("/glossary"))
    expect tab.is_visible("There are no terms yet.")
    for (welsh, english) in [
      ("ysgol", "school"), ("ysgol", "ladder"), ("Cyngor", "Council"), ("cyngor ", "council"),
    ] {
      tab.type("Welsh term", welsh)
      tab.type("English term", english)
      tab.click("Add term")
    }

    expect tab.is_visible("That's already in the glossary.")
    expect tab.texts(css("td [lang=en]")) == ["Council", "school", "ladder"]
    tab.click("Remove Cyngor")
    tab.click("Remove")

    reader = owen.open_tab("/glossary")
    expect reader.texts(css("td [lang=en]")) == ["school", "ladder"]
    expect not reader.is_visible("Add term") and reader.count(css("td button")) == 0
    id = copy owen.send(Server.glossary.list())[0].id
    expect owen.send(Server.glossary.remove(id)) fails e and e.kind is :forbidden
    expect owen.send(Server.glossary.add("a", "and")) fails e and e.kind is :forbidden
  })
}

test "a job shows the terms that are in the text that it comes from" {
  play(() => {
    week = sample.week()
    for (welsh, english) in [
      ("gwyriad", "diversion"), ("pwll", "swimming baths"), ("wal", "dyke"),
    ] {
      week.tesni.send(Server.glossary.add(welsh, english))
    }

    tab = week.tesni.open_tab("/board/{week.bridge}/job")
    expect tab.texts(css(".terms li")) == ["gwyriad = diversion"]
    tab.visit("/board/{week.pool}/job")
    expect tab.texts(css(".terms li")) == ["pwll = swimming baths"]
  })
}
