// Reading the loadings that have been recorded.
import calls
import fields
import text_search
import time
import unicode
import extra/data_table { Query, ServerPage }
import server/backend { User }
import ../share/loading { Loading }
import ../share/setback { Setback }
import ./setbacks
import ./state { State }

pub data ListedLoading {
  id: Text,
  dryer_id: Text,
  batch: Text,
  dryer: Text,
  loaded_at: Moment,
  loaded_by: Text,
  to_spare: time.Milliseconds,
}

pub ListedLoading is fields.Fields

pub fn listed(key: (Text, Text), loading: Loading) -> ListedLoading {
  ListedLoading {
    id: key.1,
    dryer_id: key.0,
    batch: loading.plan.batch,
    dryer: loading.dryer_name,
    loaded_at: loading.signed.at,
    loaded_by: loading.signed.name,
    to_spare: loading.time_to_spare(),
  }
}

export query list(_user: User, db: State, query: Query) -> ServerPage<ListedLoading> {
  words = query.search_words()
  var found = db.loadings.all().map(row => row.read(loading => listed(row.key(), loading)))
  found.retain(it => {
    words.all(word => text_search.contains("{it.batch} {it.dryer} {it.loaded_by}", word))
  })

  // Sorts are stable, so ties stay in the order they were loaded.
  found.sort_by(it => it.loaded_at)
  order = query.order("-loaded_at")
  match order.field {
    "batch" => found.sort_by(it => unicode.name_key(it.batch))
    "dryer" => found.sort_by(it => unicode.name_key(it.dryer))
    "loaded_by" => found.sort_by(it => unicode.name_key(it.loaded_by))
    "to_spare" => found.sort_by(it => it.to_spare)
    else => {}
  }

  if order.is_descending { found.reverse() }
  query.page_of(found)
}

pub data Record { loading: Loading, setbacks: List<Setback> }

export query one(_user: User, db: State, dryer_id: Text, id: Text) -> Record {
  loading = db.loadings.get((dryer_id, id)) else fail calls.not_found("There's no such loading.")
  Record { loading, setbacks: setbacks.leading_to(db, dryer_id, id) }
}
