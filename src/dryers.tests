import test_tabs { css }
import server/scenarios { anonymous }
import ../share/dryer { StepDetails }
import ./checklists
import ./crew { Crew }
import ./main { play }
import ./people { invited }
import ./boards

with scenarios

test "a supervisor adds a dryer, and an operator sees it" with test_tabs {
  play(() => {
    tab = invited("Sam", :supervisor).0.open_tab("/")
    expect tab.is_visible("No dryers yet")
    tab.click("Add a dryer")
    tab.type("Name", "Lyo 1")
    tab.click("Add")

    floor = invited("Ann").0.open_tab("/")
    expect floor.texts(css(".dryer h2")) == ["Lyo 1"]
    expect not floor.is_visible("Add a dryer")
  })
}

test "only a supervisor adds a dryer, and no two have the same name" {
  play(() => {
    ((sam, _), (ann, _)) = (invited("Sam", :supervisor), invited("Ann"))
    expect ann.send(Server.dryers.add("Lyo 1")) fails e
      and e.message == "Only a supervisor can do that."
    _ = sam.send(Server.dryers.add("Lyo 1"))
    expect sam.send(Server.dryers.add(" lyo 1")) fails e
      and e.message == "Another dryer has that name."
    expect anonymous().send(Server.boards.all()) fails e and e.kind is :signed_out
  })
}

test "the first screen puts the next loading first, and tells each person what it needs"
    with test_tabs {
  play(() => {
    site = crew.set_up()
    site.ann.send(site.recording("Filter check"))
    site.ann.send(site.recording("Cleaning"))
    _ = site.plan("18:00")
    ready = Crew { ..site, dryer: site.sam.send(Server.dryers.add("Lyo 2", site.dryer)) }
    ready.complete_all()
    _ = ready.plan("10:00")
    _ = site.sam.send(Server.dryers.add("Bench dryer"))

    tab = site.bo.open_tab("/")
    expect tab.texts(css(".dryer h2")) == ["Lyo 2", "Lyo 1", "Bench dryer"]
    expect tab.texts(css(".dryer .badge")) == ["Ready to load", "Not ready", "Nothing planned"]
    expect tab.texts(css(".standing")) == [
      "Everything is valid together until today 12:30 PM, when Filter check expires.",
      "0 of 3 valid now, with 1 to do and 2 to verify.",
      "There's no checklist yet.",
    ]
    expect tab.texts(css(".next-up li > *")) == [
      "Cleaning", "You can verify this",
      "Leak test", "To do: finish after today 10:00 AM",
      "Filter check", "Repeat: finish after today 2:00 PM",
    ]
    expect not site.ann.open_tab("/").is_visible("You can verify this")

    _ = site.ann.send(ready.loading())
    tab.reload()
    expect tab.texts(css(".dryer h2")) == ["Lyo 1", "Bench dryer", "Lyo 2"]
    expect tab.is_visible("B-1041 was loaded today 9:00 AM")
  })
}

// A page draws a run of spaces as one.
test "names that differ only in their spaces are the same name" {
  play(() => {
    site = crew.set_up()
    gap = each("  ", "\u{a0}", "\t")
    expect site.sam.send(Server.dryers.add("Lyo{gap}1")) fails e
      and e.message == "Another dryer has that name."

    twin = StepDetails { ..site.step("Leak test").details, name: "Leak{gap}test" }
    expect site.sam.send(Server.checklists.add_step(site.dryer, twin)) fails e
      and e.message == "Another step has that name."
  })
}
