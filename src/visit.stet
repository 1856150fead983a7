// A visit to tune one piano.
import json { Json }
import sql { Row }
import time { Date }
import server/row_ids { Id }
import ./access { Contracts, Pianos, Rooms, Venues }
import ./tuning { Class }

pub type Status = requested | canceled
pub Status is Json
pub Status is Row

pub data Visit is Json, Row {
  id: Int,
  venue_id: Id<Venues>,
  room_id: Id<Rooms>,
  piano_id: Id<Pianos>,
  class: Class,
  contract_id: Id<Contracts>,
  day: Date,
  starts_at: Moment,
  ends_at: Moment,
  status: Status,
}
