// Who may do what. Everyone with an account may see everything but email addresses, so this only
// decides who may change what.
import calls
import ../share/dryer { Dryer }
import ./roles { Role }
import ./state { State }

pub fn supervises(rank: Int) -> Bool { rank >= Role.supervisor.rank() }

pub fn check_supervises(rank: Int) {
  if not supervises(rank) { fail calls.forbidden("Only a supervisor can do that.") }
}

pub fn dryer(db: State, id: Str) -> Dryer {
  db.dryers.get(id) else fail calls.not_found("There's no such dryer.")
}

pub fn dryer_to_supervise(db: State, rank: Int, id: Str) -> Dryer {
  check_supervises(rank)
  dryer(db, id)
}
