// Reading what has happened to a dryer.
import server/backend { User }
import ../share/event { Happening, NamedStep }
import ./access
import ./state { State }

pub data HistoryLine {
  key id: Text,
  happening: Happening,
  followed: List<NamedStep>,
  by: Text,
  at: Moment,
}

// `entries` are lines of every kind, and not the operators' entries. The name is part of the reply.
// `next` is what to pass as `before` for the following page, if there is one.
pub data HistoryPage { entries: List<HistoryLine>, next: Text? }

const page_size = 50

export query list(_user: User, db: State, dryer_id: Text, before: Text?) -> HistoryPage {
  _ = access.dryer(db, dryer_id)
  newest_first = db.history.all().under(dryer_id).reversed()
  page = newest_first.page(before else "", page_size, (key, event) => HistoryLine {
    id: key.1,
    happening: event.happening,
    followed: event.followed,
    by: event.signed.name,
    at: event.signed.at,
  })

  HistoryPage { entries: page.items, next: page.next }
}
