// The parts of requests and replies that routes on several subjects share.
import json { Json }
import sql { Row }
import server/owned

// Reads a list's `after` and `limit` from the query string.
pub type Paging = owned.Wanted<100>

pub type Name = Text where it.char_count() <= 200 and not it.is_blank()
pub data Added is Json, Row { id: Int }
