import tasks
import server/scenarios { move_clock }
import ../share/dryer { Life }
import ./crew
import ./main { play }

with scenarios

test "nobody verifies their own step, not even a supervisor" {
  play(() => {
    site = crew.set_up()
    for worker in [copy site.ann, copy site.sam] {
      worker.send(site.recording("Cleaning"))
      expect worker.send(site.verifying("Cleaning")) fails e
        and e.message == "You can't verify your own step. Ask a colleague."
      expect site.status("Cleaning") is :unverified
      site.bo.send(site.verifying("Cleaning"))
      expect site.status("Cleaning") is :valid
    }
  })
}

test "a repeat needs a new verification, and one that was meant for the old work doesn't count" {
  play(() => {
    site = crew.set_up()
    site.complete("Leak test")
    for_old_work = site.verifying("Leak test")
    site.ann.send(site.recording("Leak test"))
    expect site.sam.send(for_old_work) fails e and e.message.contains("has been repeated since")
    expect site.status("Leak test") is :unverified
  })
}

test "rejected or expired work can't be verified" {
  play(() => {
    site = crew.set_up()
    site.complete("Cleaning")
    site.ann.send(site.rejecting("Cleaning"))
    expect site.bo.send(site.verifying("Cleaning")) fails e and e.message.contains("been rejected")
    expect site.bo.send(site.rejecting("Cleaning")) fails e and e.message.contains("already")

    site.ann.send(site.recording("Filter check"))
    move_clock(4h)
    expect site.bo.send(site.verifying("Filter check")) fails e and e.message.contains("expired")
  })
}

test "a life runs from when the work was finished, which has to be a time that makes sense" {
  play(() => {
    site = crew.set_up()
    now = site.board().now
    site.complete("Filter check", finished_at: now - 1h)
    expect site.preparation("Filter check").span()?.until == now + 3h

    for (at, refusal) in [
      (now + 1m, "That time hasn't come yet."),
      (now - 4h, "Work from that long ago has already expired."),
      (now - 2h, "This step is already recorded for that time or later."),
      (now - 1h, "This step is already recorded for that time or later."),
    ] {
      expect site.bo.send(site.recording("Filter check", finished_at: at)) fails e
        and e.message == refusal
    }

    // A wrong time is put right by rejecting it and recording the step again.
    site.ann.send(site.rejecting("Filter check"))
    site.ann.send(site.recording("Filter check", finished_at: now - 2h))
  })
}

test "anyone may enter rejected work again with the same time, but it needs a new verification" {
  play(() => {
    site = crew.set_up()
    finished = crew.monday("08:00")
    site.ann.send(site.recording("Leak test", finished_at: finished))
    for_old_entry = site.verifying("Leak test")
    site.sam.send(for_old_entry)
    site.sam.send(site.rejecting("Leak test"))

    (worker, colleague) = each((copy site.ann, copy site.bo), (copy site.bo, copy site.ann))
    worker.send(site.recording("Leak test", finished_at: finished))
    expect site.status("Leak test") is :unverified
    expect site.sam.send(for_old_entry) fails e and e.message.contains("has been repeated since")
    expect worker.send(site.verifying("Leak test")) fails e and e.kind is :forbidden

    colleague.send(site.verifying("Leak test"))
    expect site.status("Leak test") is :valid
    expect site.preparation("Leak test").span()?.until == crew.monday("16:00")
  })
}

test "a supervisor can't bring an expired step back by giving it a longer life" {
  play(() => {
    site = crew.set_up()
    site.complete("Filter check")
    move_clock(5h)
    site.set_life("Filter check", Life { amount: 24 })
    expect site.status("Filter check") is :expired
  })
}

test "a press to record from a screen that's behind is told what has happened since" {
  play(() => {
    site = crew.set_up_linked()
    late_press = site.recording("Filter check")
    _ = site.sam.send(site.editing("Filter check", details => { details.procedure = "SOP-112" }))
    expect site.ann.send(late_press) fails e
      and e.message == "This step has been edited since you saw it. Check it again."
    site.bo.send(site.recording("Filter check"))
    expect site.ann.send(late_press) fails e and e.message == "Someone has just recorded this step."
  })
}

test "a press to verify, reject or correct is refused once a loading has used up the work" {
  play(() => {
    site = crew.set_up_linked()
    site.prepare()
    late_presses = [
      site.verifying("Clean"),
      site.rejecting("Clean"),
      site.correcting("Clean", note: "Rinsed"),
    ]
    _ = site.ann.send(site.loading())
    for press in late_presses {
      expect site.ann.send(press) fails e
        and e.message == "That work no longer counts for this step."
    }
  })
}

test "of two people who record or verify a step at once, one succeeds" {
  play(() => {
    site = crew.set_up()
    (operators, verifiers) = ([copy site.ann, copy site.bo], [copy site.sam, copy site.sam])
    simulate(only: [], () => {
      recording = site.recording("Cleaning")
      recorded = tasks.map_index(2, i => operators[i].post_call(recording))
      expect recorded.count(reply => reply.contains("Someone has just recorded this step.")) == 1

      verifying = site.verifying("Cleaning")
      verified = tasks.map_index(2, i => verifiers[i].post_call(verifying))
      expect verified.count(reply => reply.contains("Someone has already verified that.")) == 1
      expect site.status("Cleaning") is :valid
    })
  })
}

test "a step that's repeated just as it's verified is never left verified" {
  play(() => {
    site = crew.set_up()
    site.ann.send(site.recording("Cleaning"))
    simulate(only: [], () => {
      racing = [
        site.bo.new_call(site.verifying("Cleaning")),
        site.ann.new_call(site.recording("Cleaning")),
      ]
      _ = tasks.map_index(2, i => racing[i].send())
      expect site.status("Cleaning") is :unverified
    })
  })
}
