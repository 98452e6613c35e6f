// Which corrections the server takes. Scenes begin on a Monday, just after 9:00.
import tasks
import test_tabs
import server/scenarios { kill, start }
import ../share/dryer { Life }
import ../share/preparation { Report, Work }
import ./account { signed_in }
import ./crew { Crew, monday }
import ./main { play }

with scenarios

const filter = "Filter check"

// Returns why its maker can't give Filter check that time, having checked that nothing was changed.
fn refusal_of(site: Crew, at: Moment) -> Text? {
  before = (site.work(filter), site.history().size)
  maker = if before.0.signed.name == "Bo" { site.bo } else { site.ann }
  maker.send(site.correcting(filter, finished_at: at, note: "3.1 bar")) catch e {
    expect (site.work(filter), site.history().size) == before
    return e.message
  }

  none
}

const too_old = "Work from that long ago has already expired."

test "only whoever made an entry corrects it, and not once it's verified or rejected" {
  play(() => {
    site = crew.set_up_mistyped()
    for other in [copy site.bo, copy site.sam, signed_in("admin")] {
      expect other.send(site.correcting(filter, note: each("3.1 bar", "2.1 bar"))) fails e
        and e.kind is :forbidden
    }

    expect site.ann.send(site.correcting("Steam", note: "121 °C")) fails e
      and e.message == "That has been verified, so it can't be corrected."
    site.bo.send(site.rejecting(filter))
    expect refusal_of(site, monday("08:30")) == "That has been rejected, so it can't be corrected."
  })
}

test "a corrected time has to have come and to leave the work alive, even if it had expired" {
  play(() => {
    site = crew.set_up_mistyped()
    entered = site.work(filter)
    site.set_clock(monday("09:10"))
    expect refusal_of(site, monday("09:30")) == "That time hasn't come yet."
    expect refusal_of(site, monday("05:10")) == too_old
    expect refusal_of(site, monday("05:15")) is none

    site.set_clock(monday("09:20"))
    expect site.status(filter) is :expired
    expect refusal_of(site, monday("08:15")) is none
    expect site.status(filter) is :unverified
    expect site.preparation(filter).span()?.until == monday("12:15")
    first_report = Report { finished_at: monday("07:30"), note: "2.1 bar" }
    expect site.work(filter)
      == Work { ..entered, finished_at: monday("08:15"), note: "3.1 bar", first_report }
  })
}

test "a correction can't have the work finished after its entry was made" {
  play(() => {
    site = crew.set_up_mistyped()
    made = site.work(filter).signed.at
    site.set_clock(monday("09:10"))
    expect refusal_of(site, made + 1ms)
      == "That's after you made this entry. Repeat the step instead."
    expect refusal_of(site, made) is none
  })
}

test "a time may go back past its maker's own replaced work, but not past a loading" {
  play(() => {
    site = crew.set_up_linked()
    site.prepare()
    site.set_clock(monday("09:30"))
    _ = site.ann.send(site.loading())
    site.set_clock(monday("11:00"))
    site.complete(filter, finished_at: monday("10:00"))
    site.ann.send(site.recording(filter))
    expect refusal_of(site, monday("09:45")) is none
    expect site.status(filter) is :unverified
    expect refusal_of(site, monday("09:30")) == "The dryer has been loaded since that time."
  })
}

const already_recorded = "This step is already recorded for that time or later."

test "a time can't go back to a colleague's work that the entry replaced" {
  play(() => {
    site = crew.set_up_mistyped()
    site.bo.send(site.recording(filter))
    if each(false, true) { site.bo.send(site.recording(filter)) }
    if each(false, true) {
      kill()
      start([])
    }

    for clock in ["07:30", "07:00"] { expect refusal_of(site, monday(clock)) == already_recorded }
    site.bo.send(site.correcting(filter, note: "3.0 bar"))
    expect refusal_of(site, monday("07:31")) is none
    expect refusal_of(site, monday("07:30")) == already_recorded
  })
}

test "a time can't go back to a colleague's work that had expired, even under a longer life"
    with test_tabs {
  play(() => {
    site = crew.set_up_linked()
    site.ann.send(site.recording(filter, finished_at: monday("05:30")))
    site.set_clock(monday("10:00"))
    expect site.status(filter) is :expired
    site.set_life(filter, Life { amount: 8 })
    expect site.status(filter) is :expired

    site.bo.send(site.recording(filter))
    expect refusal_of(site, monday("05:30")) == already_recorded
    expect refusal_of(site, monday("05:31")) is none
    expect site.open_board(site.bo).is_visible("Expires today 1:31 PM")
  })
}

test "a time may go back past a colleague's work once that's rejected" {
  play(() => {
    site = crew.set_up_mistyped()
    site.ann.send(site.recording(filter))
    expect refusal_of(site, monday("07:00")) is none
    site.bo.send(site.rejecting(filter))
    site.bo.send(site.recording(filter))
    expect refusal_of(site, monday("06:30")) is none
  })
}

test "a correction goes by the shorter of two lives, and keeps the entry's life and wording" {
  play(() => {
    site = crew.set_up_mistyped()
    entered = site.work(filter)
    (hours, too_early) = each((2, "07:00"), (24, "05:00"))
    _ = site.sam.send(site.editing(filter, details => {
      details.life = Life { amount: hours }
      details.procedure = "SOP-112"
    }))

    expect refusal_of(site, monday(too_early)) == too_old
    expect refusal_of(site, monday(too_early) + 1m) is none
    expect site.work(filter).life == entered.life and site.work(filter).wording == entered.wording
  })
}

test "the note of work that's expired or dated in the future can be corrected by itself" {
  play(() => {
    site = crew.set_up_mistyped()
    site.set_clock(monday(each("12:00", "07:00")))
    (status, lines) = (site.status(filter), site.history().size)
    site.ann.send(site.correcting(filter))
    expect site.history().size == lines and site.work(filter).first_report is none
    site.ann.send(site.correcting(filter, note: "3.1 bar"))
    expect site.work(filter).note == "3.1 bar" and site.history().size == lines + 1
    expect site.status(filter) == status and status is :expired | :misdated
  })
}

test "sequence goes by the corrected time, and a later step keeps its verification" {
  play(() => {
    site = crew.set_up_linked()
    site.ann.send(site.recording("Clean", finished_at: monday("08:00")))
    site.ann.send(site.recording("Steam", finished_at: monday("07:00")))
    expect site.status("Steam") is :out_of_sequence
    site.ann.send(site.correcting("Clean", finished_at: monday("01:00")))
    site.bo.send(site.verifying("Steam"))
    verified = site.preparation("Steam")
    site.ann.send(site.correcting("Clean", finished_at: monday("07:00")))
    expect site.status("Steam") is :out_of_sequence
    site.ann.send(site.correcting("Clean", finished_at: monday("01:30")))
    expect site.status("Steam") is :valid and site.preparation("Steam") == verified
  })
}

test "a press that was meant for an entry is refused once that's corrected or repeated" {
  play(() => {
    site = crew.set_up_mistyped()
    late_correction = site.correcting(filter, finished_at: monday("08:00"))
    presses = [site.verifying(filter), site.rejecting(filter), site.recording(filter)]
    site.ann.send(site.correcting(filter, note: "3.1 bar"))
    corrected = "This entry has been corrected since you saw it. Check it again."
    for press in presses {
      expect site.bo.send(press) fails e and e.message == corrected
    }

    expect site.ann.send(late_correction) fails e and e.message == corrected

    for_old_entry = site.correcting(filter, finished_at: monday("08:00"))
    site.ann.send(site.recording(filter))
    expect site.ann.send(for_old_entry) fails e and e.message.contains("has been repeated since")
  })
}

test "of a correction and a verification at once, just one is taken" {
  play(() => {
    site = crew.set_up_mistyped()
    simulate(only: [], () => {
      racing = [
        site.bo.new_call(site.verifying(filter)),
        site.ann.new_call(site.correcting(filter, note: "3.1 bar")),
      ]

      were_taken = tasks.map_index(2, i => racing[i].send().status() < 300)
      expect were_taken[0] != were_taken[1]
      expect (site.status(filter) is :valid) == were_taken[0]
      expect site.work(filter).note == if were_taken[0] { "2.1 bar" } else { "3.1 bar" }
    })
  })
}
