// The routes that give a site's curve and estimate for a range of nights.
import json { Json }
import server/cached
import server/db { Tx }
import server/http
import server/verbs { Verbs }
import ./access { Member }
import ./reports { Range }
import ./sites { Site }
import ./survey { Richness }

pub fn add_routes(edit router: http.Router<Text>) {
  router.query("GET /sites/:site_id/richness", show_richness)
}

fn show_richness(_: Member, edit tx: Tx, site_id: Int, range: Range) -> Richness {
  richness_of(edit tx, sites.find(edit tx, site_id), range)
}

// ## The cache
// Its entries belong to a site's id, and last until `forget` is called for that site.

data RichnessIn is Json { range: Range }

RichnessIn is cached.Question<Text> {
  name = "richness"
  ttl = forever
  ends_at_changes = false  // The library only tracks changes to a member's or a tenant's rows.

  fn answer(self, owner: Text, edit tx: Tx) -> Richness {
    site_id = owner.to_int() else panic("an entry's owner is a site's id")
    reports.survey_of(edit tx, site_id, @range).richness()
  }
}

fn richness_of(edit tx: Tx, site: Site, range: Range) -> Richness {
  cached.get(edit tx, "{site.id.value}", RichnessIn { range })
}

// Ends the site's cached results on every copy of the server, when `tx` commits.
pub fn forget(edit tx: Tx, site_id: Int) { cached.forget<RichnessIn, Text>(edit tx, "{site_id}") }
