// Follows "A first chart" in README.md, so change the two together.
import test_tabs { BrowserTab, css, open_tab }
import server/scenarios { checkpoint }
import ./account { mailed_code, sign_in_by_form }
import ./main { play }

fn report_bookkeeping(tab: BrowserTab, hours: Str) {
  tab.click("My hours")
  tab.click("Report hours")
  tab.type("Kind of work", "Bookkeeping")
  tab.type("Hours", hours)
  tab.click("Save")
}

test "a newcomer gets from an empty app to a fragile bar, an absence and a learner"
    with scenarios, test_tabs {
  play(() => {
    (mine, since) = (open_tab("/"), checkpoint())
    sign_in_by_form(mine, "admin", "a-password")
    mine.click("Work")
    mine.click("Add a kind of work")
    mine.type("Name", "Bookkeeping")
    mine.click("Add")
    report_bookkeeping(mine, "6")

    mine.click("People")
    mine.click("Invite someone")
    mine.type("Their name", "Priya")
    mine.type("Their email", "priya@example.com")
    mine.click("Invite")

    hers = open_tab("/reset#{mailed_code("priya", since)}", browser: "private")
    hers.type("Password", "her-password")
    hers.click("Set password")
    hers.click("Sign in with it")
    sign_in_by_form(hers, "priya", "her-password")
    report_bookkeeping(hers, "2")
    hers.click("Work")
    hers.click("I'd like to learn Bookkeeping")

    mine.click("Chart")
    expect mine.texts(css(".work :is(.fragile, .verdict)"))
      == ["Fragile", "Rests on Admin, who did 75% of it."]
    mine.click("Admin is away")
    expect mine.texts(css(".uncovered, .outlook"))
      == ["75% uncovered", "There would be 6 hours to cover, and the rest would lean on Priya."]
    expect mine.texts(css(".learners :is(h4, .name)")) == ["Would like to learn", "Priya"]
    mine.click("Clear")
    expect mine.count(css(".uncovered")) == 0
  })
}
