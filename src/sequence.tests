// Work that's done in and out of sequence. Leak test must follow Steam, which must follow Clean.
import tasks
import test_tabs { css }
import server/scenarios { kill, move_clock, start }
import ../share/preparation { Status }
import ./board_page { slip_by }
import ./crew { Crew, monday }
import ./dryers
import ./main { play }
import ./records

with scenarios, test_tabs

fn statuses(site: Crew) -> List<Status> { site.steps().map(it => site.status(it.details.name)) }

test "cleaning again stops the loading until the steps after it are repeated in turn" {
  play(() => {
    site = crew.set_up_linked()
    site.prepare()
    site.complete("Clean")
    refusal = "Loading wasn't recorded. Steam is out of sequence. Leak test is out of sequence."
    expect site.ann.send(site.loading()) fails e and e.message == refusal
    kill()
    start([])
    expect site.ann.send(site.loading()) fails e and e.message == refusal

    move_clock(10m)
    site.complete("Steam")
    expect statuses(site) == [:valid, :valid, :out_of_sequence, :valid]
    move_clock(10m)
    site.complete("Leak test")
    _ = site.ann.send(site.loading())
  })
}

test "work that's entered out of sequence can be verified once the step before it is entered" {
  play(() => {
    site = crew.set_up_linked()
    site.ann.send(site.recording("Steam", finished_at: monday("08:00")))
    expect site.bo.send(site.verifying("Steam")) fails e
      and e.message == "That is out of sequence, so it can't be verified."
    expect site.ann.send(site.recording("Steam", finished_at: monday("07:00"))) fails e
      and e.message == "This step is already recorded for that time or later."

    site.ann.send(site.recording("Clean", finished_at: monday("08:00")))
    expect site.status("Steam") is :out_of_sequence
    site.ann.send(site.rejecting("Clean"))
    site.ann.send(site.recording("Clean", finished_at: monday("02:00")))
    expect site.status("Steam") is :unverified
    site.bo.send(site.verifying("Steam"))
    expect statuses(site) == [:unverified, :valid, :not_done, :not_done]
  })
}

test "work counts again, with its verification, once the entry before it is put right" {
  play(() => {
    site = crew.set_up_linked()
    site.prepare()
    site.bo.send(site.rejecting("Clean"))
    expect statuses(site) == [:rejected, :out_of_sequence, :out_of_sequence, :valid]
    site.complete("Clean", finished_at: monday("20:00") - 72h)
    _ = site.ann.send(site.loading())
  })
}

test "a copy of a dryer goes only by its own work" {
  play(() => {
    site = crew.set_up_linked()
    site.prepare()
    other = Crew { ..site, dryer: site.sam.send(Server.dryers.add("Lyo 2", site.dryer)) }
    other.ann.send(other.recording("Steam", finished_at: monday("08:00")))
    expect other.status("Steam") is :out_of_sequence
    other.complete("Clean")
    _ = site.ann.send(site.loading())
  })
}

test "of a loading and a new link that race, the loading is only taken if it comes first" {
  play(() => {
    site = crew.set_up_linked()
    site.prepare()
    simulate(only: [], () => {
      racing = [
        site.ann.new_call(site.loading()),
        site.sam.new_call(site.linking("Leak test", ["Steam", "Filter check"])),
      ]

      replies = tasks.map_index(2, i => racing[i].send())
      expect replies[1].status() == 200
      if site.board().last_loaded is some(loaded) {
        record = site.ann.send(Server.records.one(site.dryer, loaded.id))
        expect record.loading.preparations[2].step.details.follows == [site.step("Steam").id]
      } else {
        expect replies[0].contains("Loading wasn't recorded. Leak test is out of sequence.")
      }
    })
  })
}

// ## Through the page

test "the board shows what's out of sequence and why, and the dryer is no longer ready" {
  play(() => {
    site = crew.set_up_linked()
    site.prepare()
    tab = site.ann.open_tab("/")
    expect tab.texts(css(".dryer .badge")) == ["Ready to load"]
    site.complete("Clean")
    tab.reload()
    expect tab.texts(css(".dryer .badge")) == ["Not ready"]

    tab.click("Lyo 1")
    expect tab.texts(css(".step-name :is(h3, .danger)"))[1..] == [
      "Clean",
      "Steam",
      "Out of sequence",
      "Must follow Clean",
      "Leak test",
      "Out of sequence",
      "Must follow Steam",
      "Filter check",
    ]
    expect tab.is_visible("2 of 4 valid now, with 2 to repeat.")
    expect tab.is_disabled("Record loading") and tab.count(css(".track .together")) == 0
  })
}

test "of the steps that one follows, only those at fault are named" {
  play(() => {
    site = crew.set_up_linked()
    site.prepare()
    _ = site.sam.send(site.linking("Leak test", ["Clean", "Steam", "Filter check"]))
    tab = site.open_board(site.ann)
    expect tab.texts(css(".step-name small.danger")) == ["Must follow Filter check"]
    site.bo.send(site.rejecting("Steam"))
    tab.reload()
    expect tab.texts(css(".step-name small.danger")) == ["Must follow Steam and Filter check"]
    move_clock(6h)
    expect site.open_board(site.bo).count(css(".step-name small.danger")) == 0
  })
}

test "the dialog for a repeat names the work that it would put out of sequence" {
  play(() => {
    site = crew.set_up_linked()
    site.prepare()
    tab = site.open_board(site.ann)
    tab.click("Repeat Clean")
    expect tab.texts(css("dialog .alert"))[1..]
      == ["If it's finished now, this puts Steam and Leak test out of sequence."]
    tab.click("I did this step")
    expect statuses(site) == [:unverified, :out_of_sequence, :out_of_sequence, :valid]

    tab.click("Repeat Steam")
    expect tab.texts(css("dialog .alert"))
      == ["This replaces what Ann did today 2:00 AM, and needs a new verification."]
    tab.click("Cancel")
    tab.click("Repeat Leak test")
    expect tab.texts(css("dialog .alert"))[1..]
      == ["Steam is still to be repeated, and this step must follow it."]
  })
}

test "the dialog warns that an earlier step is still to be done, but takes the work" {
  play(() => {
    site = crew.set_up_linked()
    tab = site.open_board(site.ann)
    tab.click("Record Steam")
    expect tab.texts(css("dialog .alert"))
      == ["Clean is still to be done, and this step must follow it."]
    tab.click("I finished it earlier, and not just now")
    tab.type("Finished at", "2027-03-01T08:00")
    tab.click("I did this step")
    expect tab.is_visible("Out of sequence")
    expect not site.open_board(site.bo).is_visible("Verify Steam")
  })
}

test "the dialog warns of an earlier step that's valid now, but won't last until the loading" {
  play(() => {
    site = crew.set_up_linked()
    site.prepare()
    tab = site.open_board(site.ann)
    slip_by(tab, 8h)
    tab.click("Repeat Steam")
    expect tab.texts(css("dialog .alert"))[1..] == [
      "Clean is still to be repeated, and this step must follow it.",
      "If it's finished now, this puts Leak test out of sequence.",
    ]
  })
}
