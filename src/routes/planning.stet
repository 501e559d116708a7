// Looking ahead. These routes save nothing, and work from the data as it is at one moment.
import json { Json }
import server/db
import server/http
import server/verbs { Verbs }
import ../access { Coordinator, Login, Worker }
import ../core/dependencies { Dependency, dependencies }
import ../core/fleet { Fleet }
import ../core/network { City, CityCode, Lane }
import ../core/outlook { foresee }
import ../core/plan { Plan, propose }
import ../core/projection { CityDays, DayCount, project }
import ../store/fleets
import ../store/places

pub fn add_routes(edit router: http.Router<Login>) {
  router.read("GET /projection", show_projection)
  router.read("GET /dependencies", list_dependencies)
  router.read("GET /plan", show_plan)
}

data World { fleet: Fleet, cities: Map<CityCode, City>, lanes: List<Lane> }

fn load_world() -> World {
  db.snapshot(tx => World {
    fleet: fleets.whole(edit tx, Clock.now()),
    cities: Map.of(places.cities(edit tx), city => (city.code, city)),
    lanes: places.lanes(edit tx),
  })
}

data Span is http.Query { days: DayCount = 30, city: CityCode? }
data Projection is Json { items: List<CityDays> }

fn show_projection(_: Worker, request: http.Request, span: Span) -> Projection {
  World { fleet, cities, .. } = load_world()
  codes = cities.keys().filter(code => span.city is none or span.city == code)
  request.compute(() => Projection {
    items: project(foresee(fleet, cities), codes, fleet.now, span.days),
  })
}

data Dependencies is Json { items: List<Dependency> }

fn list_dependencies(_: Worker, request: http.Request) -> Dependencies {
  World { fleet, cities, .. } = load_world()
  request.compute(() => Dependencies { items: dependencies(foresee(fleet, cities)) })
}

fn show_plan(_: Coordinator, request: http.Request) -> Plan {
  World { fleet, cities, lanes } = load_world()
  request.compute(() => propose(fleet, cities, lanes))
}
