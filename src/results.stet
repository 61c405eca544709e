// The routes that give a site's curve and estimate for a range of nights.
import server/db { Tx }
import server/http
import server/verbs { Verbs }
import ./access { Member }
import ./reports { Range }
import ./sites
import ./survey { Richness }

pub fn add_routes(edit router: http.Router<Text>) {
  router.query("GET /sites/:site_id/richness", show_richness)
}

fn show_richness(_: Member, edit tx: Tx, site_id: Int, range: Range) -> Richness {
  _ = sites.find(edit tx, site_id)
  reports.survey_of(edit tx, site_id, range).richness()
}
