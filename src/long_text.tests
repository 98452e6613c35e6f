// Text that has no space to break at can still be read in full, and widens nothing.
import calls { Edit }
import test_tabs { BrowserTab, css }
import server/scenarios
import ./crew
import ./dryers
import ./main { play }

with scenarios, test_tabs

const readings = "3.12/3.10/3.11/3.09/3.13/3.08/3.10/2.41"

// The last is what Chromium leaves of an A4 sheet, inside its margins.
table Medium | width: Int {
  phone      | 390
  desktop    | 1_366
  paper      | 718
}

fn show_on(tab: BrowserTab, medium: Medium) {
  tab.resize(medium.width, 800)
  tab.set_printing(medium is :paper)
}

// Whether the page scrolls sideways, or anything in that part of it is cut off or spills out.
fn hides_text(tab: BrowserTab, part: Str) -> Bool {
  tab.overflows_horizontally(css("html, {part}, {part} :not(.sr-only)"))
}

test "a record with a long link and a row of readings is whole, on paper and on screen" {
  set_time_limit(2m)
  play(() => {
    link = "https://docs.example.com/sites/Quality/Shared%20Documents/Standard%20Operating%20Procedures/Lyophiliser/Approved/SOP_LY_112_Vent_Filter_Integrity_Test_rev7.pdf"
    file_name = "SOP_LY_108_Chamber_Leak_Test_Procedure_rev12"
    site = crew.set_up_linked()
    _ = site.sam.send(site.editing("Filter check", details => { details.procedure = link }))
    _ = site.sam.send(site.editing("Leak test", details => { details.procedure = file_name }))
    site.prepare()
    site.ann.send(site.recording("Filter check", note: "2.1 bar"))
    site.ann.send(site.correcting("Filter check", note: readings))
    site.bo.send(site.verifying("Filter check"))
    tab = site.bo.open_tab("/loadings/{site.dryer}/{site.bo.send(site.loading())}")
    for medium in Medium.all {
      show_on(tab, medium)
      expect not hides_text(tab, "main")
      expect tab.is_visible(link) and tab.is_visible(file_name)
      expect tab.texts(css("td:nth-child(3) .two-lines span")) == ["Bo", "Bo", "Bo", "Bo"]
      expect tab.texts(css("td:nth-child(4) .two-lines span")) == [
        "Mar 1, 2027, 8:00 PM",
        "Mar 3, 2027, 2:00 AM",
        "Mar 1, 2027, 3:00 PM",
        "Mar 1, 2027, 1:00 PM",
      ]
      expect tab.has_text(css("td:nth-child(5)"), readings) and tab.is_visible("Corrected")
      expect tab.is_visible("It first said Mar 1, 2027, 9:00 AM, with the note “2.1 bar”")
    }
  })
}

test "long names leave the board and the verifier's dialog no wider than a phone" {
  set_time_limit(2m)
  play(() => {
    (dryer, step) = (
      "Gefriertrocknungsanlage_Reinraum_Nord_Linie_2",
      "Sterilfilterintegritätsprüfung_Belüftungsfilter_LY112",
    )

    site = crew.set_up_linked()
    _ = site.sam.send(Server.dryers.rename(site.dryer, Edit.of("Lyo 1", dryer)))
    _ = site.sam.send(site.editing("Filter check", details => { details.name = step }))
    site.ann.send(site.recording(step, note: readings))
    tab = site.open_board(site.bo)
    show_on(tab, :phone)
    expect not tab.overflows_horizontally(css("html"))
    tab.click("Verify {step}")
    expect not hides_text(tab, "dialog[open]")
    expect tab.is_visible(css("dialog h2", text: "Verify {step}"))
    expect tab.is_visible(css("dialog dd", text: readings))
  })
}
