// The people and the dryer that most scenes begin with.
import server/scenarios { TestClient }
import ../share/dryer { Life, Step, StepDetails }
import ./people { invited }
import ./dryers
import ./checklists

// Sam supervises, and Ann and Bo are operators.
pub data Crew { sam: TestClient, ann: TestClient, bo: TestClient, dryer: Text }

// Lyo 1 needs Cleaning, which lasts 3 days, a Leak test, which lasts 8 hours and takes 90 minutes,
// and a Filter check, which lasts 4 hours.
pub fn set_up() -> Crew {
  sam = invited("Sam", :supervisor).0
  dryer = sam.send(Server.dryers.add("Lyo 1"))
  for details in [
    StepDetails { name: "Cleaning", life: Life { amount: 3, unit: :days }, procedure: "SOP-101" },
    StepDetails { name: "Leak test", life: Life { amount: 8 }, minutes_to_do: 90 },
    StepDetails { name: "Filter check", life: Life { amount: 4 } },
  ] {
    sam.send(Server.checklists.add_step(dryer, details))
  }

  Crew { sam, ann: invited("Ann").0, bo: invited("Bo").0, dryer }
}

pub fn Crew.steps(self) -> List<Step> { @sam.send(Server.dryers.one(@dryer)).steps }

pub fn Crew.step(self, name: Str) -> Step {
  @steps().first_where(step => step.details.name == name) else panic("there's no such step")
}
