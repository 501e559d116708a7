// Inputs and replies that several routes share.
import error
import json { Json }
import sql { Row }
import server/http
import server/owned
import ../access { Coordinator, Worker }
import ../core/journey { Journey, Status }
import ../core/network { CityCode }
import ../store/promises { Act, Release }

// Reads a list's `after` and `limit` from the query string.
pub type Paging = owned.Wanted<200>

pub data JourneyFilter is http.Query { status: Status?, city: CityCode? }

pub fn JourneyFilter.applied_to<R: Row + sql.Named>(self, take all: sql.Rows<R>) -> sql.Rows<R> {
  var rows = all
  if @status is some(status) { rows = rows.where("status = {status}") }
  if @city is some(city) { rows = rows.where("{city} in (origin, destination)") }
  rows
}

pub type Name = Text where 1 <= it.char_count() <= 100

pub data Added is Json, Row { id: Int }

// The reply to a change that may break promises.
pub data Released is Json { released: List<Release> }

pub fn Released.new(take act: Act) -> Released { Released { released: act.released } }

pub fn act_of_worker(worker: Worker) -> Act { Act(worker.id, Clock.now()) }

pub fn act_of_coordinator(coordinator: Coordinator) -> Act { Act(coordinator.id, Clock.now()) }

pub fn bad_field(field: Str, take reason: error.Sentence) -> error.Error {
  error.with_field(error.bad_request(reason), field)
}

pub fn check_upcoming(field: Str, at: Moment) {
  now = Clock.now()
  if not (now <= at <= now + 24h * 3_653) { fail bad_field(field, "must be in the next ten years") }
}

pub fn check_status(journey: Journey, needed: Status) {
  if journey.status != needed {
    fail error.conflict("the {journey.kind}'s status is {journey.status}", code: "not_{needed}")
  }
}
