// The types of the inputs that several routes read.
import server/owned

pub type Name = Text where 1 <= it.char_count() <= 100, not it.is_blank(), "can't be blank"

// Reads a list's `after` and `limit` from the query string.
pub type Paging = owned.Wanted<100>
