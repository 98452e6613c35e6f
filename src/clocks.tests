// What happens when a clock is wrong. Scenes begin on a Monday, just after 9:00.
import server/scenarios { kill, move_clock, start }
import ./crew { Crew, monday }
import ./main { play }
import ./plans

with scenarios

// ## The server's clock

fn set_server_clock(site: Crew, clock: Str) { move_clock(monday(clock) - site.board().now) }

// Does every step just now, and loads the dryer.
fn load(site: Crew, batch: Text) {
  for step in site.steps() { site.complete(step.details.name) }
  site.sam.send(Server.plans.add(site.dryer, batch, monday("23:00")))
  _ = site.ann.send(site.loading())
}

fn answer_to_dating_back(site: Crew, clock: Str) -> Text {
  site.ann.send(site.recording("Cleaning", finished_at: monday(clock))) catch e { return e.message }
  "It was recorded."
}

const loaded_since = "The dryer has been loaded since that time."

test "after a fast clock is put right, the last loading is the one that was recorded last" {
  play(() => {
    site = crew.set_up()
    set_server_clock(site, "15:00")
    load(site, "B-1")
    set_server_clock(site, "10:00")
    if each(false, true) {
      kill()
      start([])
    }

    // Nothing says when B-1 was really loaded, so only work that's done just now is taken.
    expect answer_to_dating_back(site, "09:55") == loaded_since
    load(site, "B-2")
    expect site.board().last_loaded?.batch == "B-2"

    set_server_clock(site, "11:00")
    expect answer_to_dating_back(site, "09:55") == loaded_since
    expect answer_to_dating_back(site, "10:30") == "It was recorded."
  })
}

test "a loading that was recorded while the clock was slow doesn't hide the one before it" {
  play(() => {
    site = crew.set_up()
    set_server_clock(site, "12:00")
    load(site, "B-1")
    set_server_clock(site, "10:00")
    load(site, "B-2")
    set_server_clock(site, "13:00")
    expect answer_to_dating_back(site, "11:00") == loaded_since
    expect answer_to_dating_back(site, "12:30") == "It was recorded."
  })
}

test "work that the clock has put in the future can't be verified or loaded, but can be repeated" {
  play(() => {
    site = crew.set_up()
    for name in ["Cleaning", "Leak test"] { site.complete(name) }
    site.ann.send(site.recording("Filter check"))
    _ = site.plan("12:00")
    set_server_clock(site, "08:00")
    expect site.bo.send(site.verifying("Filter check")) fails e
      and e.message == "That is dated in the future, so it has to be repeated."

    site.complete("Filter check")
    site.complete("Cleaning")
    expect site.ann.send(site.loading()) fails e
      and e.message == "Loading wasn't recorded. Leak test is dated in the future."

    site.complete("Leak test")
    expect site.ann.send(site.loading()) succeeds
  })
}
