// The site's freeze dryers.
import calls
import unicode
import server/backend { Tx, User }
import ../share/dryer { Dryer, Name }
import ./access
import ./state { State }

pub data ListedDryer { key id: Text, name: Text }

export query list(_user: User, db: State) -> List<ListedDryer> {
  db.dryers.all().map(row => ListedDryer { id: row.key(), name: row.value().name })
}

// Returns the new dryer's id.
export mutation add(edit db: State, edit tx: Tx, name: Name) -> Text {
  access.check_supervises(tx.role)
  check_name_is_free(db, name)
  id = tx.new_id()
  db.dryers.insert(id, Dryer { name })
  id
}

// With two dryers of one name, work could be recorded on the wrong one.
fn check_name_is_free(db: State, name: Str) {
  if db.dryers.all().values().any(other => unicode.name_key(other.name) == unicode.name_key(name)) {
    fail calls.invalid("Another dryer has that name.", field: "name")
  }
}
