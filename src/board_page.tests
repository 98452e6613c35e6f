// Working a dryer's board and reading it back, for the scenes on its advice.
import test_tabs { BrowserTab, css }

// The slider's first stops. They aren't taken from the page, so the scenes notice if one moves.
const stops = [0m, 15m, 30m, 45m, 1h, 90m, 2h, 3h, 4h, 5h, 6h, 8h]

pub fn slip_by(tab: BrowserTab, slip: Duration) {
  tab.type("What if loading slips?", "{stops.find(slip) else panic("there's no such stop")}")
}

pub fn instructions(tab: BrowserTab) -> List<Text> { tab.texts(css(".advice strong")) }
pub fn hints(tab: BrowserTab) -> List<Text> { tab.texts(css(".advice small")) }

// Those under the slider.
pub fn warnings(tab: BrowserTab) -> List<Text> { tab.texts(css(".slip .warning")) }

// What's said of all the steps together, on the board or on the list of dryers.
pub fn captions(tab: BrowserTab) -> List<Text> {
  tab.texts(css(":is(.together-row, .dryer) .signatures span"))
}

pub fn possible(from: Str, until: Str) -> Text {
  "Possible between {from} and {until}, if steps are done as advised"
}
