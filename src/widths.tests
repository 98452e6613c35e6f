// Every screen fits a phone, and text that has no space to break at can still be read in full.
import calls { Edit }
import test_tabs { BrowserTab, css }
import server/scenarios
import ../share/dryer { Life, StepDetails }
import ../share/plan { Plan }
import ./checklists
import ./crew { Crew, monday }
import ./dryers
import ./main { play }
import ./people { invited }
import ./plans
import ./screens { busy_site }

with scenarios, test_tabs

const readings = "3.12/3.10/3.11/3.09/3.13/3.08/3.10/2.41"

// The last is what Chromium leaves of an A4 sheet, inside its margins.
table Medium | width: Int {
  phone      | 390
  desktop    | 1_366
  paper      | 718
}

fn show_on(tab: BrowserTab, medium: Medium) {
  tab.resize(medium.width, 800)
  tab.set_printing(medium is :paper)
}

// Whether the page scrolls sideways, or anything in that part of it is cut off or spills out.
fn hides_text(tab: BrowserTab, part: Str) -> Bool {
  tab.overflows_horizontally(css("html, {part}, {part} :not(.sr-only)"))
}

// ## An ordinary day

test "no screen is wider than a phone" {
  set_time_limit(2m)
  play(() => {
    site = busy_site()
    tab = site.open_board(site.sam)
    show_on(tab, :phone)
    for path in [
      "/",
      "/dryers/{site.dryer}",
      "/dryers/{site.dryer}/checklist",
      "/dryers/{site.dryer}/history",
      "/loadings",
      "/people",
    ] {
      tab.visit(path)
      expect not tab.overflows_horizontally(css("html"))
    }
  })
}

// A narrow table leaves out its empty cells.
test "a record on a phone marks a corrected entry that has no note" {
  set_time_limit(2m)
  play(() => {
    site = crew.set_up_mistyped()
    site.ann.send(site.correcting("Filter check", note: ""))
    site.bo.send(site.verifying("Filter check"))
    tab = site.bo.open_tab(site.record_address(site.bo.send(site.loading())))
    show_on(tab, :phone)
    expect not tab.overflows_horizontally(css("html")) and tab.is_visible("Corrected")
    expect tab.is_visible("It first said Mar 1, 2027, 7:30 AM, with the note “2.1 bar”")
  })
}

// ## Long words

test "a record with a long link and a row of readings is whole, on paper and on screen" {
  set_time_limit(2m)
  play(() => {
    link = "https://docs.example.com/sites/Quality/Shared%20Documents/Standard%20Operating%20Procedures/Lyophiliser/Approved/SOP_LY_112_Vent_Filter_Integrity_Test_rev7.pdf"
    file_name = "SOP_LY_108_Chamber_Leak_Test_Procedure_rev12"
    site = crew.set_up_linked()
    _ = site.sam.send(site.editing("Filter check", details => { details.procedure = link }))
    _ = site.sam.send(site.editing("Leak test", details => { details.procedure = file_name }))
    site.prepare()
    site.ann.send(site.recording("Filter check", note: "2.1 bar"))
    site.ann.send(site.correcting("Filter check", note: readings))
    site.bo.send(site.verifying("Filter check"))
    tab = site.bo.open_tab(site.record_address(site.bo.send(site.loading())))
    for medium in Medium.all {
      show_on(tab, medium)
      expect not hides_text(tab, "main")
      expect tab.is_visible(link) and tab.is_visible(file_name)
      expect tab.texts(css("td:nth-child(3) .two-lines span")) == ["Bo", "Bo", "Bo", "Bo"]
      expect tab.texts(css("td:nth-child(4) .two-lines span")) == [
        "Mar 1, 2027, 8:00 PM",
        "Mar 3, 2027, 2:00 AM",
        "Mar 1, 2027, 3:00 PM",
        "Mar 1, 2027, 1:00 PM",
      ]
      expect tab.has_text(css("td:nth-child(5)"), readings) and tab.is_visible("Corrected")
      expect tab.is_visible("It first said Mar 1, 2027, 9:00 AM, with the note “2.1 bar”")
    }
  })
}

test "long names leave the board and the verifier's dialog no wider than a phone" {
  set_time_limit(2m)
  play(() => {
    (dryer, step) = (
      "Gefriertrocknungsanlage_Reinraum_Nord_Linie_2",
      "Sterilfilterintegritätsprüfung_Belüftungsfilter_LY112",
    )

    site = crew.set_up_linked()
    _ = site.sam.send(Server.dryers.rename(site.dryer, Edit.of("Lyo 1", dryer)))
    site.rename_step("Filter check", step)
    site.ann.send(site.recording(step, note: readings))
    tab = site.open_board(site.bo)
    show_on(tab, :phone)
    expect not tab.overflows_horizontally(css("html"))
    tab.click("Verify {step}")
    expect not hides_text(tab, "dialog[open]")
    expect tab.is_visible(css("dialog h2", text: "Verify {step}"))
    expect tab.is_visible(css("dialog dd", text: readings))
  })
}

test "the longest name fits on a phone where a link shows it" {
  set_time_limit(2m)
  play(() => {
    site = crew.set_up_linked()
    site.ann.send(site.recording("Steam"))
    site.rename_step("Clean", "W".repeat(80))
    tab = site.open_board(site.sam)
    show_on(tab, :phone)
    expect not tab.overflows_horizontally(css(".steps"))
    tab.click("Repeat Steam")
    expect not tab.overflows_horizontally(css("dialog[open]"))
    tab.visit("/dryers/{site.dryer}/checklist")
    tab.click("Edit Steam")
    expect not tab.overflows_horizontally(css("dialog[open]"))
  })
}

test "the longest note fits on a phone where a correction shows it" {
  set_time_limit(2m)
  play(() => {
    site = crew.set_up_mistyped()
    site.ann.send(site.recording("Filter check", note: "W".repeat(500)))
    site.ann.send(site.correcting("Filter check", note: "M".repeat(500)))
    tab = site.open_board(site.bo)
    show_on(tab, :phone)
    tab.click("Verify Filter check")
    expect not tab.overflows_horizontally(css("dialog[open]"))
    tab.click("I verify this step")
    id = site.bo.send(site.loading())
    for path in ["/dryers/{site.dryer}/history", site.record_address(id)] {
      tab.visit(path)
      expect not tab.overflows_horizontally(css("html"))
    }
  })
}

// ## The longest word in every text

// These are one word of the greatest length, in the widest letter, and end in their own mark.
fn word(size: Int, mark: Str) -> Text { "{"W".repeat(size - mark.size)}{mark}" }
fn person(mark: Str) -> Text { word(100, mark) }
fn name(mark: Str) -> Text { word(80, mark) }
fn note(mark: Str) -> Text { word(500, mark) }

// Everything that a person can type is such a word, and the dryer has been through all that a
// record can tell of. It's ready, once Bo has verified the second step.
pub fn wordy_site() -> Crew {
  sam = invited("Sam", :supervisor, signs_as: person("Sam")).0
  (ann, bo) = (invited("Ann", signs_as: person("Ann")).0, invited("Bo", signs_as: person("Bo")).0)
  site = Crew { sam, ann, bo, dryer: sam.send(Server.dryers.add(name("dryer"))) }
  for mark in ["first", "second", "removed"] {
    details = StepDetails { name: name(mark), life: Life { amount: 4 }, procedure: note(mark) }
    sam.send(Server.checklists.add_step(site.dryer, details))
  }

  (first, second, removed) = (name("first"), name("second"), name("removed"))
  for followed in [removed, first] { _ = sam.send(site.linking(second, [followed])) }
  sam.send(site.removing(removed))

  plan = Plan { batch: name("batch"), at: monday("14:00") }
  sam.send(Server.plans.add(site.dryer, name("mistyped"), plan.at))
  mistyped = Plan { ..plan, batch: name("mistyped") }
  _ = sam.send(Server.plans.change(site.dryer, Edit.of(mistyped, plan), note("why")))

  site.complete(first, finished_at: monday("08:00"))
  ann.send(site.recording(second))
  bo.send(site.rejecting(second, reason: note("reason")))
  ann.send(site.recording(second, finished_at: monday("08:30"), note: note("mistyped")))
  ann.send(site.correcting(second, note: note("reading")))
  _ = sam.send(site.editing(second, details => { details.procedure = note("revised") }))
  site
}

fn shows_all(tab: BrowserTab, part: Str, texts: [Text]) -> Bool {
  not hides_text(tab, part) and texts.all(text => tab.has_text(css(part), text))
}

test "the longest texts are whole when they're verified, when they're loaded and on the record" {
  set_time_limit(2m)
  play(() => {
    site = wordy_site()
    work: List<Text> = [name("second"), note("second"), note("revised"), person("Ann")]
    report: List<Text> = [note("reading"), note("mistyped")]
    rejection: List<Text> = [person("Bo"), note("reason")]
    rest: List<Text> = [name("dryer"), name("batch"), name("first"), name("removed"), person("Sam")]

    tab = site.open_board(site.bo)
    for (opening, texts, press) in [
      ("Verify {name("second")}", work + report + rejection, "I verify this step"),
      ("Record loading", work[..2] + rejection + rest, "Load now"),
    ] {
      tab.click(opening)
      for medium in [Medium.desktop, Medium.phone] {
        show_on(tab, medium)
        expect shows_all(tab, "dialog[open]", texts)
      }

      tab.click(press)
    }

    for medium in Medium.all {
      show_on(tab, medium)
      expect shows_all(tab, "main", work + report + rejection + rest + [note("first")])
    }

    // Only the history has the reason for a change of plan.
    show_on(tab, :phone)
    tab.visit("/dryers/{site.dryer}/history")
    expect shows_all(tab, ".history", report + rejection + [note("why")])
  })
}

test "the longest texts make no screen or dialog wider than a phone" {
  set_time_limit(2m)
  play(() => {
    site = wordy_site()
    (board, first, second) = ("/dryers/{site.dryer}", name("first"), name("second"))
    (sam, ann) = (site.open_board(site.sam), site.open_board(site.ann))
    expect fits_a_phone(sam, "/", ["Add a dryer"])
    expect fits_a_phone(sam, board, ["Change", "Call off", "Repeat {first}", "Reject {second}"])
    expect fits_a_phone(ann, board, ["Correct {second}", "Repeat {second}"])
    expect fits_a_phone(sam, "{board}/checklist", [
      "Rename dryer",
      "Add a step",
      "Edit {second}",
      "Remove {first}",
    ])
    expect fits_a_phone(sam, "/people", ["Invite someone"])

    site.bo.send(site.verifying(second))
    expect fits_a_phone(sam, board, [])
    _ = site.bo.send(site.loading())
    for path in ["/", board, "{board}/history", "/loadings", "/account"] {
      expect fits_a_phone(sam, path, [])
    }
  })
}

// Whether the screen fits, and the dialog that each of these buttons opens too.
fn fits_a_phone(tab: BrowserTab, path: Str, buttons: [Text]) -> Bool {
  show_on(tab, :phone)
  tab.visit(path)
  if tab.overflows_horizontally(css("html, main, .card, .step")) { return false }
  for button in buttons {
    tab.click(button)
    if tab.overflows_horizontally(css("html, dialog[open]")) { return false }
    tab.click("Cancel")
  }

  true
}
