import calls { Edit }
import test_tabs { css }
import server/scenarios
import ../share/dryer { Life }
import ./crew
import ./main { play }
import ./checklists
import ./dryers

with scenarios, test_tabs

test "the history keeps work that was rejected or repeated, and each change of plan" {
  play(() => {
    site = crew.set_up()
    site.complete_all()
    _ = site.plan("11:00")
    site.sam.send(site.rejecting("Cleaning"))
    site.complete("Cleaning")
    tab = site.open_board(site.sam)
    tab.click("Change")
    tab.type("Loading time", "2027-03-01T12:00")
    tab.type("Reason", "The filler is late.")
    tab.click("Save")
    _ = site.bo.send(site.loading())

    tab.visit("/dryers/{site.dryer}/history")
    expect tab.texts(css(".history p"))[..8] == [
      "Bo loaded B-1041",
      "Sam changed the plan to B-1041 for Mar 1, 2027, 12:00 PM",
      "Bo verified Cleaning",
      "Ann repeated Cleaning",
      "Sam rejected Cleaning",
      "Sam planned B-1041 for Mar 1, 2027, 11:00 AM",
      "Bo verified Filter check",
      "Ann did Filter check",
    ]
    expect tab.is_visible("It was B-1041 for Mar 1, 2027, 11:00 AM. The filler is late.")
    expect tab.is_visible("Done by Ann, Mar 1, 2027, 6:00 AM. The door was opened.")
    tab.click("See the record")
    expect tab.texts(css("h1")) == ["Loading of B-1041"]
  })
}

test "the history shows how the checklist was changed, and only for its own dryer" {
  play(() => {
    site = crew.set_up()
    site.set_life("Filter check", Life { amount: 6 })
    site.sam.send(site.removing("Cleaning"))
    _ = site.sam.send(Server.dryers.add("Lyo 2"))

    tab = site.ann.open_tab("/dryers/{site.dryer}/history")
    expect tab.texts(css(".history p")) == [
      "Sam removed the step Cleaning",
      "Sam changed the step Filter check",
      "Sam added the step Filter check",
      "Sam added the step Leak test",
      "Sam added the step Cleaning",
      "Sam added the dryer Lyo 1",
    ]
    expect tab.is_visible("Filter check, valid for 4 hours → Filter check, valid for 6 hours")
  })
}

test "the history has a dryer's new name, a step's move, and why a plan was called off" {
  play(() => {
    site = crew.set_up_linked()
    _ = site.sam.send(Server.dryers.rename(site.dryer, Edit.of("Lyo 1", "Lyo North")))
    (filter, top) = (site.step("Filter check").id, site.step("Clean").id)
    site.sam.send(Server.checklists.move_step(site.dryer, filter, top))
    site.sam.send(site.calling_off(reason: "Filler is down"))

    tab = site.ann.open_tab("/dryers/{site.dryer}/history")
    expect tab.texts(css(".history :is(p, small)"))[..4] == [
      "Sam called off B-1041 for Mar 1, 2027, 12:00 PM",
      "Filler is down",
      "Sam moved Filter check on the checklist",
      "Sam renamed Lyo 1 to Lyo North",
    ]
  })
}

test "the second page of a history starts where the first one ends" {
  play(() => {
    site = crew.set_up()
    cleaning = site.step("Cleaning").id
    for _ in 0..48 {
      site.sam.send(Server.checklists.move_step(site.dryer, cleaning, none))
    }

    tab = site.ann.open_tab("/dryers/{site.dryer}/history")
    expect tab.count(css(".history li")) == 50
    tab.click("Older")
    expect tab.texts(css(".history p"))
      == ["Sam added the step Cleaning", "Sam added the dryer Lyo 1"]
  })
}
