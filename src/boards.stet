// How each dryer stands.
import server/backend { Now, User }
import ../share/board { Board }
import ./access
import ./state { State }

export query one(_user: User, db: State, now: Now, id: Text) -> Board {
  dryer = access.dryer(db, id)
  Board {
    id,
    name: dryer.name,
    plan: db.plans.get(id),
    preparations: db.preparations(id, dryer),
    now,
  }
}
