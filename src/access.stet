// Who may do what. Everyone with an account may see everything but email addresses, so this only
// decides who may change what.
import calls
import ./roles { Role }

pub fn supervises(rank: Int) -> Bool { rank >= Role.supervisor.rank() }

pub fn check_supervises(rank: Int) {
  if not supervises(rank) { fail calls.forbidden("Only a supervisor can do that.") }
}
