// The shapes that several routes' requests and replies share.
import json { Json }
import sql { Row }

pub type Name = Text
  where not it.is_blank() and it.char_count() <= 100, "must have 1 to 100 characters"

// The reply to a request that adds a row.
pub data Added { id: Int }
pub Added is Json
pub Added is Row
