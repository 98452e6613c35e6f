import test_tabs { css }
import server/scenarios
import ../share/dryer { Life }
import ./crew
import ./main { play }
import ./dryers

with scenarios

test "a supervisor adds, edits and removes steps" with test_tabs {
  play(() => {
    site = crew.set_up()
    tab = site.sam.open_tab("/dryers/{site.dryer}/checklist")
    tab.click("Add a step")
    tab.type("Step", "Door seal")
    tab.type("Stays valid for", "0")
    tab.click("Add")
    expect tab.is_visible("Enter a whole number from 1 to 9,999.")
    tab.type("Stays valid for", "45")
    tab.type("Unit", "minutes")
    tab.click("Add")

    tab.click("Edit Leak test")
    tab.type("Step", "cleaning")
    tab.click("Save")
    expect tab.has_text(css("dialog"), "Another step has that name.")
    tab.type("Step", "Vacuum test")
    tab.type("Stays valid for", "12")
    tab.click("Save")

    tab.click("Remove Filter check")
    tab.click("Remove")
    expect tab.texts(css(".step-text strong")) == ["Cleaning", "Vacuum test", "Door seal"]
    expect tab.texts(css(".step-life span"))
      == ["Valid for 3 days", "Valid for 12 hours", "Valid for 45 minutes"]
  })
}

test "a supervisor puts the steps in order" {
  play(() => {
    site = crew.set_up()
    (cleaning, filter) = (site.step("Cleaning").id, site.step("Filter check").id)
    site.sam.send(Server.checklists.move_step(site.dryer, filter, cleaning))
    expect site.steps().map(it => it.details.name) == ["Filter check", "Cleaning", "Leak test"]
    site.sam.send(Server.checklists.move_step(site.dryer, cleaning, none))
    expect site.steps().map(it => it.details.name) == ["Filter check", "Leak test", "Cleaning"]
  })
}

test "a step is moved on the page with the keys" with test_tabs {
  play(() => {
    site = crew.set_up()
    tab = site.sam.open_tab("/dryers/{site.dryer}/checklist")
    tab.focus("Move Cleaning")
    for key in ["space", "down", "space"] { tab.press(key) }
    expect tab.texts(css(".step-text strong")) == ["Leak test", "Cleaning", "Filter check"]
    expect site.steps()[1].details.name == "Cleaning"
  })
}

test "an operator reads the checklist, and can't change it" with test_tabs {
  play(() => {
    site = crew.set_up()
    tab = site.ann.open_tab("/dryers/{site.dryer}/checklist")
    expect tab.texts(css(".checklist small")) == ["SOP-101", "Takes about 90 minutes"]
    expect tab.count(css("main button")) == 0

    step = site.step("Cleaning")
    for reply in [
      site.ann.post_call(Server.checklists.add_step(site.dryer, step.details)),
      site.ann.post_call(site.editing("Cleaning", it => { it.life = Life { amount: 999 } })),
      site.ann.post_call(site.removing("Cleaning")),
      site.ann.post_call(Server.checklists.move_step(site.dryer, step.id, none)),
      site.ann.post_call(Server.dryers.rename(site.dryer, Edit.of("Lyo 1", "Mine"))),
    ] {
      expect reply.status() == 403 and reply.contains("Only a supervisor can do that.")
    }
  })
}

test "a screen that's behind can't undo another supervisor's edit" {
  play(() => {
    site = crew.set_up()
    late_renaming = site.editing("Cleaning", details => { details.name = "Washing" })
    late_removal = site.removing("Cleaning")
    site.set_life("Cleaning", Life { amount: 1 })
    expect site.sam.send(late_renaming) fails e and e.code == "changed_elsewhere"
    expect site.sam.send(late_removal) fails e and e.code == "changed_elsewhere"
  })
}

test "a new dryer can start with another's checklist, and be renamed" with test_tabs {
  play(() => {
    tab = crew.set_up().sam.open_tab("/")
    tab.click("Add a dryer")
    tab.type("Name", "Lyo 3")
    tab.type("Checklist", "Copy from Lyo 1")
    tab.click("Add")
    tab.click("Rename dryer")
    tab.type("Name", "Lyo 2")
    tab.click("Save")
    expect tab.texts(css("h1")) == ["Lyo 2"]
    expect tab.texts(css(".step-text strong")) == ["Cleaning", "Leak test", "Filter check"]
  })
}
