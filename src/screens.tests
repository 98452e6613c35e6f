// Every screen, with a realistic day's data. To look at one, run `stet eval src/screens.tests` with
// a line such as this, and open tmp/screenshots.
//     play(() => { site = busy_site(); site.open_board(site.sam).screenshot("board") })
import test_tabs
import server/scenarios
import ../share/dryer { Life, StepDetails }
import ./checklists
import ./crew { Crew, monday }
import ./dryers
import ./main { play }
import ./people { invited }
import ./plans

// Its steps' names, procedures, hours of life and minutes to do.
const checklist: List<(Text, Text, Int, Int?)> = [
  ("Clean in place", "SOP-LY-101, final rinse under 1.3 µS/cm", 72, 120),
  ("Steam in place", "SOP-LY-104, 121 °C for 30 minutes", 48, 300),
  ("Vent filter integrity", "SOP-LY-112, water intrusion test", 12, 30),
  ("Chamber leak test", "SOP-LY-108, under 0.02 mbar·L/s", 8, 90),
  ("Shelf pre-cooling", "SOP-LY-120, shelves at 5 °C", 4, 45),
  ("Line clearance", "SOP-QA-015", 2, none),
]

pub fn busy_site() -> Crew {
  sam = invited("Samira", :supervisor).0
  dryer = sam.send(Server.dryers.add("Lyo 1"))
  for (name, procedure, amount, minutes_to_do) in checklist {
    details = StepDetails { name, procedure, life: Life { amount }, minutes_to_do }
    sam.send(Server.checklists.add_step(dryer, details))
  }

  site = Crew { sam, ann: invited("Annika").0, bo: invited("Bogdan").0, dryer }
  _ = site.plan("14:00")
  site.complete("Clean in place", finished_at: monday("06:10") - 24h)
  site.complete("Steam in place", finished_at: monday("01:45"))
  site.complete("Vent filter integrity", finished_at: monday("04:20"))
  site.complete("Chamber leak test", finished_at: monday("05:30"))
  site.ann.send(site.recording("Shelf pre-cooling", finished_at: monday("08:40")))

  second = Crew { ..site, dryer: site.sam.send(Server.dryers.add("Lyo 2", dryer)) }
  second.sam.send(Server.plans.add(second.dryer, "B-1042", monday("09:45")))
  for step in checklist { second.complete(step.0, finished_at: monday("08:30")) }
  _ = site.sam.send(Server.dryers.add("Pilot dryer"))
  site
}

test "random clicks and typing never break the page" with scenarios, test_tabs {
  set_time_limit(2m)
  play(() => {
    site = busy_site()
    site.open_board(each(copy site.sam, copy site.bo)).run_random_steps(60)
  })
}
