// What happens when a clock is wrong. Scenes begin on a Monday, just after 9:00.
import test_tabs { BrowserTab, css, role }
import server/scenarios { kill, move_clock, start, wait }
import ./crew { Crew, monday }
import ./main { play, play_with_device_clock }

with scenarios

// ## The server's clock

fn answer_to_dating_back(site: Crew, clock: Str) -> Text {
  site.ann.send(site.recording("Cleaning", finished_at: monday(clock))) catch e { return e.message }
  "It was recorded."
}

const loaded_since = "The dryer has been loaded since that time."

test "after a fast clock is put right, the last loading is the one that was recorded last" {
  play(() => {
    site = crew.set_up()
    site.set_clock(monday("15:00"))
    site.run_batch("B-1")
    site.set_clock(monday("10:00"))
    if each(false, true) {
      kill()
      start([])
    }

    // Nothing says when B-1 was really loaded, so only work that's done just now is taken.
    expect answer_to_dating_back(site, "09:55") == loaded_since
    site.run_batch("B-2")
    expect site.board().last_loaded?.batch == "B-2"

    site.set_clock(monday("11:00"))
    expect answer_to_dating_back(site, "09:55") == loaded_since
    expect answer_to_dating_back(site, "10:30") == "It was recorded."
  })
}

test "a loading that was recorded while the clock was slow doesn't hide the one before it" {
  play(() => {
    site = crew.set_up()
    site.set_clock(monday("12:00"))
    site.run_batch("B-1")
    site.set_clock(monday("10:00"))
    site.run_batch("B-2")
    site.set_clock(monday("13:00"))
    expect answer_to_dating_back(site, "11:00") == loaded_since
    expect answer_to_dating_back(site, "12:30") == "It was recorded."
  })
}

test "work that the clock has put in the future can't be verified or loaded, but can be repeated" {
  play(() => {
    site = crew.set_up()
    for name in ["Cleaning", "Leak test"] { site.complete(name) }
    site.ann.send(site.recording("Filter check"))
    _ = site.plan("12:00")
    site.set_clock(monday("08:00"))
    expect site.bo.send(site.verifying("Filter check")) fails e
      and e.message == "That is dated in the future, so it has to be repeated."

    site.complete("Filter check")
    site.complete("Cleaning")
    expect site.ann.send(site.loading()) fails e
      and e.message == "Loading wasn't recorded. Leak test is dated in the future."

    site.complete("Leak test")
    expect site.ann.send(site.loading()) succeeds
  })
}

test "work that a fast clock dated in the future counts once that time comes, unless it's rejected" {
  play(() => {
    site = crew.set_up()
    site.set_clock(monday("15:00"))
    for name in ["Leak test", "Filter check"] { site.complete(name) }
    site.set_clock(monday("09:00"))
    expect site.status("Filter check") is :misdated
    site.bo.send(site.rejecting("Leak test"))

    // The filter check lasts 4 hours, and is really 9 hours old.
    move_clock(9h)
    expect site.status("Filter check") is :valid and site.status("Leak test") is :rejected
  })
}

// ## A device's clock

fn filter_badge(tab: BrowserTab) -> Text { tab.texts(css(".step .badge"))[2] }

// Its Filter check expires in 90 seconds.
fn nearly_expired_site() -> Crew {
  site = crew.set_up()
  for name in ["Cleaning", "Leak test"] { site.complete(name) }
  site.complete("Filter check", finished_at: site.board().now - 4h + 90s)
  _ = site.plan("12:00")
  site
}

test "a device whose clock is wrong shows the true lives, even once it's offline" with test_tabs {
  play_with_device_clock(() => {
    site = nearly_expired_site()
    wrong_by = each(-30h, 30h)
    move_clock(wrong_by)
    expect wrong_by - 1s < Clock.now() - site.board().now < wrong_by + 1s

    (board, first_screen) = (site.open_board(site.ann), site.bo.open_tab("/"))
    for tab in [board, first_screen] { tab.set_network(:offline) }
    wait(10s)
    expect filter_badge(board) == "Verified, 1 min left" and board.is_enabled("Record loading")
    expect board.is_visible("B-1041, today 12:00 PM") and board.is_visible("In 2 h 59 min")
    expect first_screen.texts(css(".dryer .badge")) == ["Ready to load"]

    wait(90s)
    expect filter_badge(board) == "Expired under a minute ago"
      and board.is_disabled("Record loading")
    expect first_screen.texts(css(".dryer .badge")) == ["Not ready"]
  })
}

test "what's signed on a device whose clock is wrong has the server's time" with test_tabs {
  play_with_device_clock(() => {
    site = nearly_expired_site()
    move_clock(each(-30h, 30h))
    tab = site.open_board(site.ann)
    tab.click("Repeat Filter check")
    tab.click("I did this step")
    expect tab.is_visible("Unverified, 3 h 59 min left")
    finished = site.preparation("Filter check").completion?.work.finished_at else never
    expect monday("09:00") <= finished < monday("09:01")
  })
}

test "a connected board isn't misled when its device's clock is changed" with test_tabs {
  play_with_device_clock(() => {
    site = nearly_expired_site()
    tab = site.open_board(site.ann)
    move_clock(each(-2h, 2h))
    wait(10s)
    expect filter_badge(tab) == "Verified, 1 min left"
  })
}

test "steps go on expiring offline, even if the device's clock is then set back" with test_tabs {
  play_with_device_clock(() => {
    site = nearly_expired_site()
    tab = site.open_board(site.ann)
    tab.set_network(:offline)
    wait(50s)
    move_clock(-2h)
    wait(50s)
    expect filter_badge(tab) == "Expired under a minute ago" and tab.is_disabled("Record loading")
  })
}

// Sleep moves the date on, but on many devices not the steady clock.
test "a step that expires while an offline device sleeps is shown as expired" with test_tabs {
  play_with_device_clock(() => {
    site = nearly_expired_site()
    tab = site.open_board(site.ann)
    tab.set_network(:offline)
    move_clock(each(0s, -24h))
    wait(10s)
    move_clock(2h)
    wait(10s)
    expect filter_badge(tab) == "Expired 1 h 58 min ago"
  })
}

// ## Moving between screens

test "going back to an offline board doesn't bring an expired step back" with test_tabs {
  play(() => {
    site = nearly_expired_site()
    tab = site.open_board(site.ann)
    tab.click("Checklist")
    tab.set_network(:offline)
    wait(4m)
    tab.back()
    expect filter_badge(tab) == "Expired 2 min ago" and tab.is_disabled("Record loading")
  })
}

type Minutes = Int where 0 <= it <= 4
type Move = to_dryers | to_board | to_checklist | back | forward

// Someone waits for a while, with or without a connection, and then moves.
data Leg { is_online: Bool, pause: Minutes, move: Move }
type Walk = List<Leg> where it.size <= 8

// The board and the first screen both count down to the plan, by the clock that judges the steps.
// That ticks every 5 seconds.
fn check_countdown(tab: BrowserTab, planned: Moment) {
  allowed = [0s, 6s].map(lag => "In {(planned - Clock.now() + lag) / 1m} min")
  for shown in tab.texts(css(".plan .row > span, .dryer-plan > span")) { expect allowed.has(shown) }
}

fn follow_if_shown(tab: BrowserTab, link: Str) {
  if tab.is_visible(role(:link, name: link)) { tab.click(role(:link, name: link)) }
}

test "however someone gets to a screen, it goes by the present" (walk: Walk) with test_tabs {
  set_time_limit(2m)
  play(() => {
    site = crew.set_up()
    plan = site.plan("09:59")
    tab = site.ann.open_tab("/")

    // This gives Back somewhere to go, however often it's pressed.
    for _ in 0..4 {
      for link in ["Lyo 1", "Dryers"] { tab.click(link) }
    }

    for i, leg in walk {
      tab.set_network(if leg.is_online { :ok } else { :offline })
      wait(1s + 1m * leg.pause)
      check_countdown(tab, plan.at)
      match leg.move {
        :to_dryers => tab.click("Dryers")
        :to_board => follow_if_shown(tab, "Lyo 1")
        :to_checklist => follow_if_shown(tab, "Checklist")
        :back => tab.back()
        :forward => if i > 0 and walk[i - 1].move is :back { tab.forward() }
      }

      check_countdown(tab, plan.at)
    }
  })
}

test "a screen that's opened after the server's clock is set back soon goes by it" with test_tabs {
  play(() => {
    site = crew.set_up()
    _ = site.plan("12:00")
    tab = site.open_board(site.ann)
    tab.click("Checklist")
    site.set_clock(monday("07:00"))
    tab.click("Readiness")
    wait(5s)
    expect tab.is_visible("In 4 h 59 min")
  })
}
