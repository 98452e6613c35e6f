// How each dryer stands.
import server/backend { Now, User }
import ../share/board { Board }
import ./access
import ./state { State }

// A query that ignores who is asking is shared between pages, and its `now` may be a second old.
// Work that had just been recorded would then seem to be dated in the future.
export query one(user: User, db: State, now: Now, id: Text) -> Board {
  dryer = access.dryer(db, id)
  Board {
    id,
    name: dryer.name,
    plan: db.plans.get(id),
    preparations: db.preparations(id, dryer),
    viewer_id: user.id,
    now,
  }
}
