// Where rejections and removals are shown.
import test_tabs { BrowserTab, css }
import server/scenarios { move_clock }
import ./crew { Crew }
import ./main { play }

with scenarios, test_tabs

// The lines of the list that's on the screen.
fn listed(tab: BrowserTab) -> List<Text> { tab.texts(css(".setbacks :is(p, small)")) }

fn planned_site() -> Crew {
  site = crew.set_up()
  _ = site.plan("12:00")
  site
}

// Leaves the dryer ready to load.
fn reject_and_remove_filter_check(site: Crew) {
  for name in ["Cleaning", "Leak test"] { site.complete(name) }
  site.ann.send(site.recording("Filter check"))
  move_clock(10m)
  site.bo.send(site.rejecting("Filter check", reason: "Bubble point too low"))
  move_clock(10m)
  site.sam.send(site.removing("Filter check"))
}

const filter_check_lines: List<Text> = [
  "Filter check was rejected by Bo, Mar 1, 2027, 9:10 AM: Bubble point too low",
  "Done by Ann, finished Mar 1, 2027, 9:00 AM",
  "Filter check was removed by Sam, Mar 1, 2027, 9:20 AM",
]

test "a step that was rejected and then removed is in the loading's dialog, and on its record" {
  play(() => {
    site = planned_site()
    reject_and_remove_filter_check(site)
    tab = site.open_board(site.sam)
    tab.click("Record loading")
    in_dialog = listed(tab)
    tab.click("Load now")
    expect tab.texts(css("td:nth-child(1) .two-lines span")) == ["Cleaning", "Leak test"]
    expect listed(tab) == filter_check_lines and in_dialog == filter_check_lines
    expect tab.is_visible("Rejections and removals")
  })
}
