// How each dryer stands.
import unicode
import server/backend { Now, User }
import ../share/board { Board, LastLoaded }
import ../share/dryer { Dryer }
import ../share/setback { Setback }
import ./access
import ./setbacks
import ./state { State }

// `setbacks` are those since the last loading. They come in the same reply as the work, so a dialog
// can't show one without the other.
pub data ShownBoard { board: Board, setbacks: List<Setback> }

export query one(user: User, db: State, now: Now, id: Text) -> ShownBoard {
  board = board_for(user, db, now, id, access.dryer(db, id))
  ShownBoard { board, setbacks: setbacks.leading_to(db, id, none) }
}

// The dryer that's to be loaded soonest comes first, and those with no plan come last, by name.
export query all(user: User, db: State, now: Now) -> List<Board> {
  var boards = db.dryers.all().map(row => board_for(user, db, now, row.key(), row.value()))
  boards.sort_by(it => (it.plan is none, it.plan?.at else now, unicode.name_key(it.name)))
  boards
}

// A query that ignores who is asking is shared between pages, and its `now` may be a second old.
// Work that had just been recorded would then seem to be dated in the future.
fn board_for(user: User, db: State, now: Moment, id: Str, dryer: Dryer) -> Board {
  Board {
    id,
    name: dryer.name,
    plan: db.plans.get(id),
    preparations: db.preparations(id, dryer),
    last_loaded: db.last_loading(id).map(((key, loading)) => LastLoaded {
      id: key.1,
      batch: loading.plan.batch,
      at: loading.signed.at,
    }),
    viewer_id: user.id,
    now,
  }
}
