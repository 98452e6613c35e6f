import test_tabs { css }
import server/scenarios { anonymous }
import ./main { play }
import ./people { invited }

with scenarios

test "a supervisor adds a dryer, and an operator sees it" with test_tabs {
  play(() => {
    tab = invited("Sam", :supervisor).0.open_tab("/")
    expect tab.is_visible("No dryers yet")
    tab.click("Add a dryer")
    tab.type("Name", "Lyo 1")
    tab.click("Add")

    floor = invited("Ann").0.open_tab("/")
    expect floor.texts(css(".dryer h2")) == ["Lyo 1"]
    expect not floor.is_visible("Add a dryer")
  })
}

test "only a supervisor adds a dryer, and no two have the same name" {
  play(() => {
    ((sam, _), (ann, _)) = (invited("Sam", :supervisor), invited("Ann"))
    expect ann.send(Server.dryers.add("Lyo 1")) fails e
      and e.message == "Only a supervisor can do that."
    _ = sam.send(Server.dryers.add("Lyo 1"))
    expect sam.send(Server.dryers.add(" lyo 1")) fails e
      and e.message == "Another dryer has that name."
    expect anonymous().send(Server.dryers.list()) fails e and e.kind is :signed_out
  })
}
