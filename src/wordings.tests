// What becomes of signed work when a supervisor changes its step's name or procedure.
import test_tabs { css }
import server/scenarios { wait }
import ./crew { Crew, monday }
import ./main { play }

with scenarios, test_tabs

// Changes the step Cleaning, whose procedure is SOP-101.
fn reword(site: Crew, name: Str, procedure: Str) {
  _ = site.sam.send(site.editing("Cleaning", details => {
    details.name = name
    details.procedure = procedure
  }))
}

test "a loading's record has the name and the procedure that were signed for" {
  play(() => {
    site = crew.set_up()
    site.complete_all()
    _ = site.plan("12:00")
    reword(site, "Sterilization", "SOP-104")
    tab = site.open_board(site.ann)
    expect tab.texts(css(".steps small.warning")) == ["Done as Cleaning (SOP-101)"]
    tab.click("Record loading")
    expect tab.texts(css(".last-look small")) == ["Done as Cleaning (SOP-101)"]
    tab.click("Load now")
    expect tab.texts(css("td:nth-child(1) .two-lines > *"))[..2] == ["Cleaning", "SOP-101"]
    expect tab.texts(css("td .warning")) == ["Listed at loading as Sterilization (SOP-104)"]
  })
}

test "a verifier is shown the procedure that the work was done by" {
  play(() => {
    site = crew.set_up()
    site.ann.send(site.recording("Cleaning"))
    reword(site, "Cleaning", "SOP-104")
    tab = site.open_board(site.bo)
    tab.click("Verify Cleaning")
    expect tab.texts(css(".facts dd"))[0] == "SOP-101"
    expect tab.texts(css("dialog .alert"))
      == ["This was done as Cleaning (SOP-101). The checklist now says Cleaning (SOP-104)."]
  })
}

test "a screen that's behind can't sign for a procedure that it hasn't shown" {
  play(() => {
    site = crew.set_up()
    for_old_procedure = site.recording("Cleaning")
    reword(site, "Cleaning", "SOP-104")
    expect site.ann.send(for_old_procedure) fails e and e.code == "changed_elsewhere"
  })
}

test "someone who is recording a step is stopped once if it's edited meanwhile" {
  play(() => {
    site = crew.set_up()
    tab = site.open_board(site.ann)
    tab.click("Record Cleaning")
    reword(site, "Cleaning", "SOP-104")
    wait(3s)
    tab.click("I did this step")
    expect tab.has_text(css("dialog"), "has changed since")
    expect site.status("Cleaning") is :not_done

    wait(1s)
    tab.click("I did this step")
    expect site.preparation("Cleaning").completion?.work.wording?.procedure == "SOP-104"
  })
}

test "the history names the work that was verified or rejected as it was signed for" {
  play(() => {
    site = crew.set_up()
    site.ann.send(site.recording("Cleaning"))
    reword(site, "Sterilization", "SOP-101")
    site.bo.send(site.verifying("Sterilization"))
    site.bo.send(site.rejecting("Sterilization"))
    tab = site.ann.open_tab("/dryers/{site.dryer}/history")
    expect tab.texts(css(".history p"))[..4] == [
      "Bo rejected Cleaning",
      "Bo verified Cleaning",
      "Sam changed the step Cleaning",
      "Ann did Cleaning",
    ]
  })
}

test "a corrected entry keeps its wording, in the dialog for rejecting it and in the history" {
  play(() => {
    site = crew.set_up_linked()
    site.prepare()
    site.ann.send(site.recording("Filter check", finished_at: monday("08:45"), note: "2.1 bar"))
    site.ann.send(site.correcting("Filter check", note: "3.1 bar"))
    site.rename_step("Filter check", "Vent check")
    _ = site.sam.send(site.editing("Vent check", details => { details.procedure = "SOP-112" }))
    tab = site.open_board(site.bo)
    tab.click("Reject Vent check")
    expect tab.texts(css("dialog h2")) == ["Reject Vent check"]
    expect tab.texts(css("dialog .alert"))
      == ["This was done as Filter check. The checklist now says Vent check (SOP-112)."]
    expect tab.texts(css(".facts dt"))
      == ["Done by", "Finished", "Entered later", "Note", "Corrected"]
    expect tab.texts(css(".facts dd")).last()
      == "It first said today 8:45 AM, with the note “2.1 bar”"

    site.ann.send(site.correcting("Vent check", note: "3.2 bar"))
    tab.visit("/dryers/{site.dryer}/history")
    expect tab.texts(css(".history p"))[0] == "Ann corrected Filter check"
  })
}
