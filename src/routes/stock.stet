// How many crates there are, and where.
import json { Json }
import sql { Row }
import server/db { Tx }
import server/http
import server/verbs { Verbs }
import ../access { Login, Worker }
import ../core/crate { Condition }
import ../core/network { CityCode, CrateSize }

pub fn add_routes(edit router: http.Router<Login>) { router.query("GET /stock", count_stock) }

// Has either a city or a journey.
data Count is Json, Row {
  city: CityCode?,
  journey_id: Int?,
  size: CrateSize,
  condition: Condition,
  count: Int,
}

data Stock is Json { total: Int, items: List<Count> }

fn count_stock(_: Worker, edit tx: Tx) -> Stock {
  items = tx.all<Count>("""
    select city, journey_id, size, condition, count(*) as count from crate
    where condition <> 'retired'
    group by city, journey_id, size, condition
    order by city, journey_id, size, condition
    """)
  Stock { total: items.sum(item => item.count), items }
}
