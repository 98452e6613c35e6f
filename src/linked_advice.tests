// What the board advises when Leak test must follow Steam, which must follow Clean.
import test_tabs { BrowserTab, css }
import server/scenarios
import ./crew { Crew, monday }
import ./main { play }

with scenarios, test_tabs

const slider = "What if loading slips?"

fn instructions(tab: BrowserTab) -> List<Text> { tab.texts(css(".advice strong")) }

test "a slip that costs a step its life marks the steps that follow it too" {
  play(() => {
    site = crew.set_up_linked()
    site.prepare()
    tab = site.open_board(site.ann)
    tab.type(slider, "10")
    expect tab.is_visible("To load today 6:00 PM, repeat Leak test and Filter check.")
    expect instructions(tab)
      == ["Repeat: finish after today 10:00 AM", "Repeat: finish after today 2:00 PM"]

    tab.type(slider, "11")
    expect instructions(tab) == [
      "Repeat: any time from now",
      "Repeat: after Clean",
      "Repeat: after Steam, and finish after today 12:00 PM",
      "Repeat: finish after today 4:00 PM",
    ]
    expect tab.count(css(".track .short")) == 4
      and tab.texts(css(".legend li"))[1] == "Has to be repeated"
    expect tab.is_visible(
      "Possible between today 4:00 PM and tomorrow 12:00 AM, if steps are done as advised"
    )
  })
}

test "the list of dryers puts a step after those that it must follow, even if it lasts longer" {
  play(() => {
    site = crew.set_up_linked()
    _ = site.sam.send(site.linking("Steam", ["Clean", "Filter check"]))
    site.ann.send(site.recording("Steam"))
    expect site.bo.open_tab("/").texts(css(".next-up li > *")) == [
      "Clean",
      "To do: any time from now",
      "Filter check",
      "To do: any time from now",
      "Steam",
      "Repeat: after Clean and Filter check",
      "Leak test",
      "To do: after Steam",
    ]
  })
}
