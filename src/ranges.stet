// The range of nights that a request asks about.
import time { Date }
import server/http

// Postgres has no year 0.
pub type Bound = Date where it.year >= 1, "must be in the year 1 or later"

// As in ?from=2027-06-01&to=2027-06-30. Both nights are included, and either may be left out.
pub data Range is http.Query { from: Bound? = none, to: Bound? = none }
