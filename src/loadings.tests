import tasks
import test_tabs { css }
import server/scenarios { becomes_true, kill, move_clock, start, stored_rows, wait }
import ../share/dryer { Life, StepDetails }
import ./crew { Crew, monday }
import ./main { play }
import ./dryers
import ./checklists

with scenarios

fn ready_site() -> Crew {
  site = crew.set_up()
  site.complete_all()
  _ = site.plan("12:00")
  site
}

fn refusal(site: Crew) -> Text {
  _ = site.sam.send(site.loading()) catch e { return e.message }
  "It was recorded."
}

test "a refusal names each step that's in the way, even to a supervisor" {
  play(() => {
    site = crew.set_up()
    _ = site.plan("12:00")
    site.complete("Cleaning")
    site.bo.send(site.rejecting("Cleaning"))
    site.ann.send(site.recording("Leak test"))
    expect refusal(site)
      == "Loading wasn't recorded. Cleaning was rejected. Leak test isn't verified. Filter check hasn't been done."
  })
}

test "a dryer with no checklist can't be loaded" {
  play(() => {
    first = crew.set_up()
    site = Crew { ..first, dryer: first.sam.send(Server.dryers.add("Lyo 2")) }
    _ = site.plan("12:00")
    expect refusal(site) == "Loading wasn't recorded. The checklist is empty."
  })
}

test "loading is judged by the time of the press, and not by the planned time" {
  play(() => {
    site = ready_site()
    margin = each(-2s, 0s)
    site.set_clock(monday("12:30") + margin)
    expect refusal(site)
      == if margin < 0s {
        "It was recorded."
      } else {
        "Loading wasn't recorded. Filter check has expired."
      }
  })
}

test "a step that's added or shortened holds back a dryer that was ready" {
  play(() => {
    site = ready_site()
    seal = StepDetails { ..site.step("Cleaning").details, name: "Seal" }
    site.set_life("Cleaning", Life { amount: 2 })
    site.sam.send(Server.checklists.add_step(site.dryer, seal))
    expect refusal(site) == "Loading wasn't recorded. Cleaning has expired. Seal hasn't been done."
  })
}

test "a press from before the last verification isn't let through by arriving after it" {
  play(() => {
    site = ready_site()
    site.ann.send(site.recording("Cleaning"))
    early_press = site.loading()
    site.bo.send(site.verifying("Cleaning"))
    expect site.ann.send(early_press) fails e and e.code == "changed_elsewhere"
  })
}

test "a loading uses up its own dryer's steps, and old work can't be entered for the next batch" {
  play(() => {
    site = ready_site()
    other = Crew { ..site, dryer: site.sam.send(Server.dryers.add("Lyo 2", site.dryer)) }
    other.complete("Cleaning")
    _ = site.ann.send(site.loading())
    expect site.board().plan is none and site.board().preparations.all(it => it.completion is none)
    expect other.status("Cleaning") is :valid
    other.complete("Leak test", finished_at: monday("07:00"))

    // It's the latest loading that counts.
    move_clock(1h)
    for step in site.steps() {
      site.complete(step.details.name, finished_at: monday("09:30"))
    }

    _ = site.plan("12:00")
    _ = site.ann.send(site.loading())
    expect site.ann.send(site.recording("Cleaning", finished_at: monday("09:30"))) fails e
      and e.message == "The dryer has been loaded since that time."
  })
}

test "if three people press at once, one loading is recorded" {
  play(() => {
    site = ready_site()
    simulate(only: [], () => {
      (people, press) = ([copy site.ann, copy site.bo, copy site.sam], site.loading())
      replies = tasks.map_index(3, i => people[i].post_call(press))
      expect replies.count(reply => reply.status() == 200) == 1
      expect replies.count(reply => reply.contains("It may just have been recorded")) == 2
    })
  })
}

test "of a loading and a rejection that race, just one succeeds" {
  play(() => {
    site = ready_site()
    simulate(only: [], () => {
      racing = [site.ann.new_call(site.loading()), site.bo.new_call(site.rejecting("Cleaning"))]
      replies = tasks.map_index(2, i => racing[i].send())
      expect replies.count(reply => reply.status() < 300) == 1
    })
  })
}

test "a loading is saved once, even if the server crashes or its disk fails" {
  play(() => {
    site = ready_site()
    (same_call, press) = (site.ann.with_header("idempotency-key", "load"), site.loading())
    _ = simulate(() => same_call.post_call(press))
    _ = same_call.send(press)
    expect stored_rows("loadings").size == 1 and site.status("Cleaning") is :not_done
  })
}

test "steps survive a restart, and go on expiring while the server is down" {
  play(() => {
    site = ready_site()
    kill()
    wait(4h)
    start([])
    expect refusal(site) == "Loading wasn't recorded. Filter check has expired."
  })
}

// ## Through the page

test "the button unlocks with the last verification, and a loading starts the checklist over"
    with test_tabs {
  play(() => {
    site = ready_site()
    site.ann.send(site.recording("Leak test"))
    tab = site.open_board(site.ann)
    expect tab.is_disabled("Record loading")
    site.bo.send(site.verifying("Leak test"))
    expect becomes_true(5s, () => tab.is_enabled("Record loading"))
    wait(1s)
    tab.click("Record loading")
    expect tab.is_visible("This is 2 h 59 min before the planned time.")
    tab.click("Load now")
    expect tab.is_visible("The loading has been recorded.")
    tab.visit("/dryers/{site.dryer}")
    expect tab.texts(css(".step .badge")) == ["Not done", "Not done", "Not done"]
  })
}

test "a step that expires while the dialog is open stops the loading" with test_tabs {
  play(() => {
    site = ready_site()
    site.set_clock(monday("12:30") - 20s)
    tab = site.open_board(site.ann)
    tab.click("Record loading")
    wait(30s)
    tab.click("Load now")
    expect tab.has_text(css("dialog"), "Loading wasn't recorded. Filter check has expired.")
    expect stored_rows("loadings").is_empty()
  })
}
