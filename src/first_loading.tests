// Follows the example in README.md, so change the two together.
import test_tabs { css, open_tab }
import server/scenarios { checkpoint }
import ./account { mailed_code, sign_in_by_form }
import ./board_page { slip_by }
import ./main { play }

test "a newcomer gets from an empty server to a loading's record" with scenarios, test_tabs {
  play(() => {
    (ada, since) = (open_tab("/"), checkpoint())
    sign_in_by_form(ada, "admin", "a-password")
    for target in ["People", "Invite someone"] { ada.click(target) }
    ada.type("Their name", "Bo")
    ada.type("Their email", "bo@example.com")
    for target in ["Invite", "Dryers", "Add a dryer"] { ada.click(target) }
    ada.type("Name", "Lyo 1")
    for target in ["Add", "Add a step"] { ada.click(target) }
    ada.type("Step", "Leak test")
    ada.type("Stays valid for", "8")
    for target in ["Add", "Readiness", "Plan a loading"] { ada.click(target) }
    ada.type("Batch", "B-1041")
    ada.type("Loading time", "2027-03-01T10:00")
    ada.click("Plan it")
    expect ada.is_visible("Not ready to load")
    ada.click("Record Leak test")
    ada.type("Reading or note", "0.008 mbar")
    ada.click("I did this step")
    expect ada.has_text(css(".step .badge"), "Unverified")

    bo = open_tab("/reset#{mailed_code("Bo", since)}", browser: "private")
    bo.type("Password", "another-password")
    for target in ["Set password", "Sign in with it"] { bo.click(target) }
    sign_in_by_form(bo, "Bo", "another-password")
    for target in ["Lyo 1", "Verify Leak test", "I verify this step"] { bo.click(target) }
    expect bo.is_visible("Ready to load")
    slip_by(bo, 8h)
    expect bo.is_visible("To load today 6:00 PM, repeat Leak test.")
    for target in ["Record loading", "Load now"] { bo.click(target) }
    expect bo.texts(css("h1")) == ["Loading of B-1041"]
    expect bo.texts(css("td .two-lines span"))[..3] == ["Leak test", "Ada", "Bo"]
  })
}
