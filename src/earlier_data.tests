// Starts this build on data that earlier releases saved. There are two samples, each in a folder
// that's named for what its release didn't have yet.
import test_tabs { css }
import server/scenarios { move_clock }
import ./account { email_of, signed_in }
import ./boards
import ./crew { Crew }
import ./main { play_on_files }
import ./people

with scenarios, test_tabs

fn play_on_folder(folder: [(Str, [u8])], scene: fn(Crew)) {
  paths = folder.map(file => Text("data/{file.0}"))
  var files = List<(Str, [u8])>()
  for i, file in folder { files.push((paths[i], file.1)) }
  play_on_files(files, () => {
    sam = signed_in("sam")
    dryer = sam.send(Server.boards.all())[0].id
    scene(Crew { sam, ann: signed_in("ann"), bo: signed_in("bo"), dryer })
  })
}

// ## Before records listed rejections

// That release (saved/0003) wrote these in a scene. There, after `crew.set_up`:
// - Sam invited bo2 and bo3 as "Bo", and bo2 joined.
// - Bo rejected Ann's Filter check, Sam removed that step, and Lyo 1 was loaded.
// - Bo then rejected Ann's Cleaning, and Ann did Leak test.
const files_before_rejection_lists = embed "data_before_rejection_lists/"

test "saved accounts that share a name keep working, but can't be invited again under it" {
  play_on_folder(files_before_rejection_lists, site => {
    site.bo.send(site.recording("Cleaning"))
    signed_in("bo2").send(site.recording("Leak test"))
    expect site.board().preparations.all(it => it.completion?.work.signed.name == "Bo")

    expect site.sam.send(Server.people.invite("Bo", email_of("bo3"), :operator)) fails e
      and e.message == "Someone else has that name."
    site.sam.send(Server.people.invite("Bo K", email_of("bo3"), :operator))
  })
}

test "a saved record lists the rejection and the removal that came before it" {
  play_on_folder(files_before_rejection_lists, site => {
    tab = site.open_board(site.ann)
    tab.click("B-1041")
    expect tab.texts(css(".setbacks :is(p, small)")) == [
      "Filter check was rejected by Bo, Mar 1, 2027, 9:00 AM: The door was opened.",
      "Done by Ann, finished Mar 1, 2027, 9:00 AM",
      "Filter check was removed by Sam, Mar 1, 2027, 9:00 AM",
    ]
  })
}

test "saved work that's rejected now gives a warning, and joins a saved rejection on the next record" {
  play_on_folder(files_before_rejection_lists, site => {
    site.bo.send(site.rejecting("Leak test", reason: "Gauge not zeroed"))
    site.ann.send(site.recording("Leak test"))
    site.complete("Cleaning")
    _ = site.plan("12:00")
    tab = site.open_board(site.bo)
    tab.click("Verify Leak test")
    expect tab.texts(css(".setbacks q")) == ["Gauge not zeroed"]
    tab.click("I verify this step")
    tab.visit(site.record_address(site.sam.send(site.loading())))
    expect tab.texts(css(".setbacks strong")) == ["Cleaning", "Leak test"]
  })
}

test "saved work isn't marked as corrected, and can be corrected while it's unverified" {
  play_on_folder(files_before_rejection_lists, site => {
    move_clock(1m)
    tab = site.open_board(site.ann)
    expect not tab.is_visible("Corrected") and not tab.is_visible("Correct Cleaning")
    tab.click("Correct Leak test")
    tab.type("Reading or note", "0.008 mbar·L/s")
    tab.click("Save")
    expect tab.is_visible("Corrected") and site.work("Leak test").note == "0.008 mbar·L/s"
    tab.click("B-1041")
    expect not tab.screen().contains("Corrected")
  })
}

// ## Before links

// That release (saved/0004) wrote these in a scene. Lyo 1 needs Clean and Steam, and
// was loaded with Steam finished first. It has been prepared in that order again.
const files_before_links = embed "data_before_links/"

test "data from before links opens with none, and a new link applies to its work but not its record" {
  play_on_folder(files_before_links, site => {
    move_clock(1m)  // This scene begins when that one did, which is before its work was finished.
    expect site.steps().map(it => it.details.follows) == [[], []]
    tab = site.open_board(site.ann)
    expect tab.is_visible("Ready to load")

    _ = site.sam.send(site.linking("Steam", ["Clean"]))
    expect site.ann.send(site.loading()) fails e
      and e.message == "Loading wasn't recorded. Steam is out of sequence."
    tab.visit(site.record_address(site.board().last_loaded?.id else panic("it was loaded")))
    expect tab.texts(css("td:nth-child(1)")) == ["Clean", "Steam"]
    expect tab.texts(css("td:nth-child(2) .muted"))
      == ["Mar 1, 2027, 8:00 AM", "Mar 1, 2027, 2:00 AM"]
    expect tab.is_visible("1 d 16 h") and tab.is_visible("None")
  })
}
