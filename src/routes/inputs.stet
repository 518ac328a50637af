// What several routes read from a request's query or its body.
import server/http
import server/owned
import ../order { Wanted }

// A list's `after` and `limit`. A page has 100 items, unless the caller asks for fewer.
pub type Paging = owned.Wanted<100>

// Narrows a list to one quote's rows.
pub data OfQuote { quote_id: Int? = none }
pub OfQuote is http.Query

pub type SomeLines = Wanted where not it.is_empty(), "must name at least one line"
