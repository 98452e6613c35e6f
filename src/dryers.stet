// The site's freeze dryers.
import calls { Edit }
import server/backend { Tx, User }
import ../share/dryer { Dryer, Name, Step }
import ../share/links
import ./access
import ./naming
import ./state { State }

pub data ShownDryer { name: Name, steps: List<Step> }

export query one(_user: User, db: State, id: Text) -> ShownDryer {
  dryer = access.dryer(db, id)
  ShownDryer { name: dryer.name, steps: dryer.steps }
}

// Returns the new dryer's id. It can begin with a copy of another one's checklist.
export mutation add(edit db: State, edit tx: Tx, name: Name, copy_from: Text? = none) -> Text {
  access.check_supervises(tx.role)
  id = tx.new_id()
  check_name_is_free(db, id, name)
  steps: List<Step> = if copy_from is some(other) { access.dryer(db, other).steps } else { [] }
  db.dryers.insert(id, Dryer { name, steps })
  details = steps.map(step => step.details)
  followed = links.followed_by(steps, details)
  db.add_to_history(edit tx, id, :dryer_added(name, details), followed: followed)
  id
}

export mutation rename(edit db: State, edit tx: Tx, id: Text, change: Edit<Name>) -> Name {
  dryer = access.dryer_to_supervise(db, tx.role, id)
  name = change.over(dryer.name)
  if name == dryer.name { return name }
  check_name_is_free(db, id, name)
  db.dryers.put(id, Dryer { ..dryer, name })
  db.add_to_history(edit tx, id, :dryer_renamed(dryer.name, name))
  name
}

// With two dryers of one name, work could be recorded on the wrong one.
fn check_name_is_free(db: State, id: Str, name: Str) {
  for row in db.dryers.all() {
    if row.key() != id and naming.are_alike(row.value().name, name) {
      fail calls.invalid("Another dryer has that name.", field: "name")
    }
  }
}
