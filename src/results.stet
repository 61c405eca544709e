// The routes that give a site's curve, estimate, species and nightly catches for a range of nights.
import json { Json }
import server/http
import server/sheets
import server/verbs { Verbs }
import ./access { Member }
import ./cache
import ./query { Only }
import ./ranges { Range }
import ./spreadsheets
import ./survey { Observed, Richness }
import ./turns

pub fn add_routes(edit router: http.Router<Text>) {
  // Many years of reports take seconds to add up. With a time limit of their own, several such
  // requests can run at once, and the limit on CPU time is for each page of reports.
  router.with(http.Options { time_limit: turns.time_limit, cpu: 2s }, group => {
    group.read("GET /sites/:site_id/richness", show_richness)
    group.read("GET /sites/:site_id/curve.csv", download_curve)
    group.read("GET /sites/:site_id/estimate.csv", download_estimate)
    group.read("GET /sites/:site_id/species", list_species)
    group.read("GET /sites/:site_id/species.csv", download_species)
    group.read("GET /sites/:site_id/nights.csv", download_nights)
  })
}

// ## JSON

fn show_richness(_: Member, site_id: Int, range: Only<Range>) -> Richness {
  (_, :richness(found)) = turns.read_in_turn(site_id, range.value, :richness)
    else panic("an answer is on its question's topic")
  found
}

data SpeciesList is Json { items: List<Observed> }

fn list_species(_: Member, site_id: Int, range: Only<Range>) -> SpeciesList {
  (_, :species(items)) = turns.read_in_turn(site_id, range.value, :species)
    else panic("an answer is on its question's topic")
  SpeciesList { items }
}

// ## Spreadsheets

table Sheet | topic: cache.Topic {
  curve     | :richness
  estimate  | :richness
  species   | :species
  nights    | :nights
}

fn download(sheet: Sheet, site_id: Int, range: Range) -> http.Response {
  (site, answer) = turns.read_in_turn(site_id, range, sheet.topic)
  written = match (sheet, answer) {
    (:curve, :richness(found)) => spreadsheets.curve(site.name, found)
    (:estimate, :richness(found)) => spreadsheets.estimate(site.name, range, found)
    (:species, :species(items)) => spreadsheets.species(site.name, items)
    (:nights, :nights(totals)) => spreadsheets.nights(site.name, totals)
    else => panic("an answer is on its question's topic")
  }

  sheets.download("site-{site_id}-{sheet.name}.csv", written)
}

fn download_curve(_: Member, site_id: Int, range: Only<Range>) -> http.Response {
  download(:curve, site_id, range.value)
}

fn download_estimate(_: Member, site_id: Int, range: Only<Range>) -> http.Response {
  download(:estimate, site_id, range.value)
}

fn download_species(_: Member, site_id: Int, range: Only<Range>) -> http.Response {
  download(:species, site_id, range.value)
}

fn download_nights(_: Member, site_id: Int, range: Only<Range>) -> http.Response {
  download(:nights, site_id, range.value)
}
