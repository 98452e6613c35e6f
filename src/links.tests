// Making steps follow each other, and where that's shown.
import tasks
import test_tabs { css }
import server/scenarios { becomes_true }
import ../share/dryer { Life, StepDetails }
import ./checklists
import ./crew { Crew }
import ./dryers
import ./main { play }

with scenarios, test_tabs

test "no step can follow itself, directly or through others" {
  play(() => {
    site = crew.set_up_linked()
    for name in ["Clean", "Steam", "Leak test"] {
      expect site.sam.send(site.linking("Clean", ["Filter check", name])) fails e
        and e.message == "That would make a step follow itself."
    }

    expect site.step("Clean").details.follows.is_empty()
  })
}

test "of two edits that race to make a circle, just one is taken" {
  play(() => {
    site = crew.set_up_linked()
    simulate(only: [], () => {
      racing = [
        site.sam.new_call(site.linking("Clean", ["Filter check"])),
        site.sam.new_call(site.linking("Filter check", ["Clean"])),
      ]

      replies = tasks.map_index(2, i => racing[i].send())
      expect replies.count(reply => reply.status() == 200) == 1
      expect replies.count(reply => reply.contains("That would make a step follow itself.")) == 1
    })
  })
}

test "a step can't be removed while another must follow it" {
  play(() => {
    site = crew.set_up_linked()
    expect site.sam.send(site.removing("Steam")) fails e
      and e.message == "Steam can't be removed. Leak test must follow it."
    _ = site.sam.send(site.linking("Filter check", ["Steam"]))
    expect site.sam.send(site.removing("Steam")) fails e
      and e.message
        == "Steam can't be removed. Leak test must follow it. Filter check must follow it."

    for name in ["Leak test", "Filter check", "Steam"] { site.sam.send(site.removing(name)) }
  })
}

test "a screen that's behind can't make a step follow one that has been removed" {
  play(() => {
    site = crew.set_up_linked()
    follows: List<Text> = [site.step("Filter check").id]
    seal = StepDetails { name: "Door seal", life: Life { amount: 4 }, follows }
    late = site.linking("Clean", ["Filter check"])
    site.sam.send(site.removing("Filter check"))
    refusal = "A step that it must follow is no longer on the checklist."
    expect site.sam.send(late) fails e and e.message == refusal
    expect site.sam.send(Server.checklists.add_step(site.dryer, seal)) fails e
      and e.message == refusal
  })
}

test "an operator can't change a link" {
  play(() => {
    site = crew.set_up_linked()
    for call in [site.linking("Steam", []), site.linking("Filter check", ["Clean"])] {
      expect site.ann.send(call) fails e and e.message == "Only a supervisor can do that."
    }
  })
}

test "links that are given twice, or in another order, are the same links" {
  play(() => {
    site = crew.set_up_linked()
    saved = site.sam.send(site.linking("Leak test", ["Steam", "Filter check"]))
    expect site.sam.send(site.linking("Leak test", ["Filter check", "Steam", "Steam"])) == saved
  })
}

test "links survive renaming, moving and copying" {
  play(() => {
    site = crew.set_up_linked()
    site.rename_step("Clean", "Wash")
    site.sam.send(Server.checklists.move_step(site.dryer, site.step("Wash").id, none))
    other = Crew { ..site, dryer: site.sam.send(Server.dryers.add("Lyo 2", site.dryer)) }
    for lyo in [site, other] {
      expect lyo.steps().map(it => it.details.follows)
        == [[lyo.step("Wash").id], [lyo.step("Steam").id], [], []]
    }
  })
}

// ## Through the page

test "a supervisor ticks the steps that one must follow, and everyone sees them on the checklist" {
  play(() => {
    site = crew.set_up_linked()
    tab = site.sam.open_tab("/dryers/{site.dryer}/checklist")
    tab.click("Add a step")
    tab.type("Step", "Door seal")
    tab.type("Stays valid for", "2")
    for target in ["Filter check", "Clean", "Add"] { tab.click(target) }

    tab.click("Edit Leak test")
    expect tab.texts(css(".must-follow label")) == ["Clean", "Steam", "Filter check", "Door seal"]
    expect tab.is_checked("Steam") and not tab.is_checked("Clean")
    for target in ["Steam", "Door seal", "Save"] { tab.click(target) }

    for target in ["Edit Clean", "Leak test", "Save"] { tab.click(target) }
    expect tab.has_text(css("dialog"), "That would make a step follow itself.")
    tab.click("Leak test")
    tab.type("Step", "Wash")
    tab.click("Save")
    for viewer in [tab, site.ann.open_tab("/dryers/{site.dryer}/checklist")] {
      expect viewer.texts(css(".step-text > *")) == [
        "Wash",
        "Steam",
        "Must follow Wash",
        "Leak test",
        "Must follow Door seal",
        "Filter check",
        "Door seal",
        "Must follow Wash and Filter check",
      ]
    }
  })
}

test "a tick is forgotten if its step is removed while the form is open" {
  play(() => {
    site = crew.set_up_linked()
    tab = site.sam.open_tab("/dryers/{site.dryer}/checklist")
    for target in ["Edit Leak test", "Filter check", "Clean"] { tab.click(target) }
    site.sam.send(site.removing("Filter check"))
    expect becomes_true(5s, () => tab.count(css(".must-follow label")) == 2)
    tab.click("Save")
    expect tab.is_visible("Must follow Clean and Steam")
  })
}

test "the history shows links under the names that their steps had then" {
  play(() => {
    site = crew.set_up_linked()
    other = site.sam.send(Server.dryers.add("Lyo 2", site.dryer))
    _ = site.sam.send(site.linking("Steam", ["Filter check"]))
    site.sam.send(site.removing("Clean"))
    site.rename_step("Filter check", "Vent check")

    tab = site.ann.open_tab("/dryers/{site.dryer}/history")
    steam = "Steam, valid for 48 hours, takes 300 min, must follow"
    expect tab.is_visible("{steam} Clean")
      and tab.is_visible("{steam} Clean → {steam} Filter check")
    tab.visit("/dryers/{other}/history")
    expect tab.texts(css(".history small"))[0].split_text(" · ").list() == [
      "Clean, valid for 72 hours, takes 120 min",
      "Steam, valid for 48 hours, takes 300 min, must follow Clean",
      "Leak test, valid for 8 hours, takes 90 min, must follow Steam",
      "Filter check, valid for 4 hours",
    ]
  })
}

test "a record keeps the links that its checklist had at the loading" {
  play(() => {
    site = crew.set_up_linked()
    site.prepare()
    id = site.ann.send(site.loading())
    for name in ["Steam", "Leak test"] { _ = site.sam.send(site.linking(name, [])) }
    site.sam.send(site.removing("Clean"))
    tab = site.ann.open_tab(site.record_address(id))
    expect tab.texts(css("td:nth-child(1) :is(.two-lines span, p)")) == [
      "Clean",
      "Steam",
      "Had to follow Clean",
      "Leak test",
      "Had to follow Steam",
      "Filter check",
    ]
  })
}
