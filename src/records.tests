import calls { Edit }
import test_tabs { css }
import server/scenarios { move_clock, wait }
import ../share/dryer { Life }
import ./crew { Crew, monday }
import ./main { play }
import ./dryers

with scenarios, test_tabs

test "a loading's record shows who did and verified each step, and outlasts changes to the dryer" {
  play(() => {
    site = crew.set_up()
    site.complete_all()
    _ = site.plan("12:00")
    site.set_life("Leak test", Life { amount: 12 })
    move_clock(2h)
    tab = site.open_board(site.sam)
    tab.click("Record loading")
    tab.click("Load now")
    site.sam.send(site.removing("Cleaning"))
    _ = site.sam.send(Server.dryers.rename(site.dryer, Edit.of("Lyo 1", "Old dryer")))
    tab.reload()

    expect tab.texts(css("h1")) == ["Loading of B-1041"]
    expect tab.texts(css("dd"))
      == ["Lyo 1", "Mar 1, 2027, 11:00 AM", "Sam", "Mar 1, 2027, 12:00 PM", "1 h 29 min"]
    expect tab.texts(css("td:nth-child(1) .two-lines span"))
      == ["Cleaning", "Leak test", "Filter check"]
    expect tab.texts(css("td:nth-child(4) .two-lines span"))
      == ["Mar 4, 2027, 6:00 AM", "Mar 1, 2027, 3:00 PM", "Mar 1, 2027, 12:30 PM"]
    expect tab.texts(css("td:nth-child(4) small"))
      == ["A life of 3 days", "A life of 8 hours", "A life of 4 hours"]
    expect tab.texts(css("td:nth-child(2) .two-lines > *"))[2..4] == ["Ann", "Mar 1, 2027, 7:00 AM"]
    expect tab.texts(css("td:nth-child(3) .two-lines > *"))[2..4] == ["Bo", "Mar 1, 2027, 9:00 AM"]
  })
}

test "a record has the shorter of each step's two lives, and the entry's own if they're as long" {
  play(() => {
    site = crew.set_up_linked()
    site.prepare()
    site.set_life("Clean", Life { amount: 3, unit: :days })
    site.set_life("Steam", Life { amount: 96 })
    site.set_life("Leak test", Life { amount: 330, unit: :minutes })
    tab = site.open_board(site.ann)
    expect tab.is_visible(
      "Everything is valid together until today 12:30 PM, when Leak test and Filter check expire."
    )

    tab.click("Record loading")
    tab.click("Load now")
    expect tab.texts(css("td:nth-child(4) small"))
      == ["A life of 72 hours", "A life of 48 hours", "A life of 330 minutes", "A life of 4 hours"]
    expect tab.texts(css("td:nth-child(4) .two-lines span"))[2] == "Mar 1, 2027, 12:30 PM"
  })
}

test "a record says when work was entered, if that was after it was finished" {
  play(() => {
    site = crew.set_up()
    for name in ["Cleaning", "Filter check"] { site.complete(name) }
    site.ann.send(site.recording("Leak test", finished_at: monday("08:00")))
    move_clock(10m)
    site.bo.send(site.verifying("Leak test"))
    _ = site.plan("12:00")
    tab = site.ann.open_tab(site.record_address(site.ann.send(site.loading())))
    expect tab.texts(css("td:nth-child(2) small")) == [
      "Mar 1, 2027, 9:00 AM",
      "Mar 1, 2027, 8:00 AM",
      "Entered Mar 1, 2027, 9:00 AM",
      "Mar 1, 2027, 9:00 AM",
    ]
  })
}

test "loadings are listed newest first, and can be sorted and searched" {
  play(() => {
    site = crew.set_up()
    tab = site.ann.open_tab("/loadings")
    expect tab.is_visible("No loading has been recorded yet.")
    other = Crew { ..site, dryer: site.sam.send(Server.dryers.add("Pilot", site.dryer)) }
    site.run_batch("B-7", waiting: 1h + 10s)
    other.run_batch("B-9", waiting: 3h + 10s)
    site.run_batch("B-2", waiting: 30m + 10s)

    tab.reload()
    expect tab.texts(css("td:nth-child(1)")) == ["B-2", "B-9", "B-7"]
    expect tab.texts(css("tbody td"))[5..10]
      == ["B-9", "Pilot", "Mar 1, 2027, 1:00 PM", "Bo", "59 min"]
    tab.click("Time to spare")
    expect tab.texts(css("td:nth-child(5)")) == ["59 min", "2 h 59 min", "3 h 29 min"]
    tab.type("Batch, dryer or person", "pilot")
    wait(1s)
    expect tab.texts(css("td:nth-child(1)")) == ["B-9"]
    tab.click("B-9")
    expect tab.texts(css("h1")) == ["Loading of B-9"]
  })
}
