// Inputs and replies that several routes share.
import json { Json }
import sql { Row }
import server/owned

// Reads a list's `after` and `limit` from the query string.
pub type Paging = owned.Wanted<200>

pub type Name = Text where 1 <= it.char_count() <= 100

pub data Added is Json, Row { id: Int }
