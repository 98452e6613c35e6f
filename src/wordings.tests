// What becomes of signed work when a supervisor changes its step's name or procedure.
import calls { Edit }
import test_tabs { css }
import server/scenarios
import ../share/dryer { StepDetails }
import ./checklists
import ./crew { Crew }
import ./main { play }

with scenarios, test_tabs

// Changes the step that began as Cleaning, by SOP-101.
fn reword(site: Crew, name: Str, procedure: Str) {
  step = site.steps()[0]
  change = Edit.of(step.details, StepDetails { ..step.details, name, procedure })
  _ = site.sam.send(Server.checklists.change_step(site.dryer, step.id, change))
}

test "a loading's record has the name and the procedure that were signed for" {
  play(() => {
    site = crew.set_up()
    site.complete_all()
    _ = site.plan("12:00")
    reword(site, "Sterilization", "SOP-104")
    id = site.ann.send(site.loading())
    tab = site.ann.open_tab("/loadings/{site.dryer}/{id}")
    expect tab.texts(css("td:nth-child(1) .two-lines > *"))[..2] == ["Cleaning", "SOP-101"]
  })
}

test "a verifier is shown the procedure that the work was done by" {
  play(() => {
    site = crew.set_up()
    site.ann.send(site.recording("Cleaning"))
    reword(site, "Cleaning", "SOP-104")
    tab = site.open_board(site.bo)
    tab.click("Verify Cleaning")
    expect tab.texts(css(".facts dd"))[0] == "SOP-101"
  })
}

test "a screen that's behind can't sign for a procedure that it hasn't shown" {
  play(() => {
    site = crew.set_up()
    for_old_procedure = site.recording("Cleaning")
    reword(site, "Cleaning", "SOP-104")
    expect site.ann.send(for_old_procedure) fails e and e.code == "changed_elsewhere"
  })
}
