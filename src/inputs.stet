// Inputs that several routes take.
import time { Date }
import unicode
import server/owned

// Reads a list's `after` and `limit` from the query string.
pub type Paging = owned.Wanted<100>

pub type Name = Text
  where it.char_count() <= 200 and not unicode.trim(it).is_empty(), "must have 1 to 200 characters"

pub type Day = Date where it.year >= 1900, "can't be before 1900"
