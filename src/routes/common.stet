// Inputs and replies that several routes share.
import error
import json { Json }
import sql { Row }
import server/owned
import ../core/crate { Refusal }

// Reads a list's `after` and `limit` from the query string.
pub type Paging = owned.Wanted<200>

pub type Name = Text where 1 <= it.char_count() <= 100

pub data Added is Json, Row { id: Int }

pub fn bad_field(field: Str, take reason: error.Sentence) -> error.Error {
  error.with_field(error.bad_request(reason), field)
}

pub fn check_upcoming(field: Str, at: Moment) {
  now = Clock.now()
  if not (now <= at <= now + 24h * 3_653) { fail bad_field(field, "must be in the next ten years") }
}

pub fn refused(refusal: Refusal) -> error.Error {
  error.conflict("{refusal.message}", code: "{refusal}")
}
