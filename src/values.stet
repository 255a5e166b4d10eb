// Small types that several modules share. Each range is tested where a value comes in.
import json { Json }
import sql { Row }
import time
import server/owned

pub type Name = Text
  where 1 <= it.char_count() <= 100 and not it.is_blank(),
    "must have 1 to 100 characters, and not be blank"

pub type Cents = Int where 0 <= it <= 100_000_000

// Every day is a date in UTC.
pub type Day = time.Date where it.year >= 2000, "must be in 2000 or later"

// The reply to a request that adds a row.
pub data Added is Json, Row { id: Int }

// Reads a list's `after` and `limit` from the query string.
pub type Paging = owned.Wanted<100>

// The most that a store can hold of one item. With the other limits, it keeps every sum of money
// inside an Int.
pub const max_pieces = 100_000

pub type Pieces = Int where 0 <= it <= max_pieces
pub type Quantity = Int where 1 <= it <= max_pieces
