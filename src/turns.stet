// A request for results holds one of the database's connections for as long as its range takes to
// add up. So only some may run at once, and the others wait without one.
import error
import settings
import server/db
import server/slots
import ./cache { Answer, ResultsIn, Topic }
import ./ranges { Range }
import ./sites { Site }

// This covers both the wait and the work.
pub const time_limit = 120s

pub data Turns { in_all: Int, per_member: Int }

// The library keeps two of the connections for statements outside a transaction. Results leave a
// quarter of the rest for uploads and other work, and a member leaves a quarter of the turns.
pub fn Turns.new(connections: Int) -> Turns {
  in_all = max((connections - 2) * 3 / 4, 1)
  Turns { in_all, per_member: max(in_all * 3 / 4, 1) }
}

pub fn read_in_turn(site_id: Int, range: Range, topic: Topic) -> (Site, Answer) {
  turns = settings.Given<Turns>.get()
  slots.run_when_free("results", () => turns.in_all, time_limit, turns.per_member, () => {
    db.snapshot(tx => {
      site = sites.find(edit tx, site_id)
      (site, cache.ask(edit tx, site, ResultsIn { range, topic }))
    })
  }) else fail error.unavailable(code: "busy")
}
