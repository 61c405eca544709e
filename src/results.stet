// The routes that give a site's curve, estimate, species and nightly catches for a range of nights.
import csv
import json { Json }
import server/http
import server/sheets
import server/verbs { Verbs }
import ./access { Member }
import ./cache { ResultsIn }
import ./query { Only }
import ./ranges { Range }
import ./sites { Site }
import ./survey { NightTotal, Observed, Richness }
import ./turns

pub fn add_routes(edit router: http.Router<Text>) {
  // Many years of reports take seconds to add up. With a time limit of their own, several such
  // requests can run at once, and the limit on CPU time is for each page of reports.
  router.with(http.Options { time_limit: turns.time_limit, cpu: 2s }, group => {
    group.read("GET /sites/:site_id/richness", show_richness)
    group.read("GET /sites/:site_id/curve.csv", download_curve)
    group.read("GET /sites/:site_id/estimate.csv", download_estimate)
    group.read("GET /sites/:site_id/species", list_species)
    group.read("GET /sites/:site_id/species.csv", download_species)
    group.read("GET /sites/:site_id/nights.csv", download_nights)
  })
}

fn show_richness(_: Member, site_id: Int, range: Only<Range>) -> Richness {
  (_, found) = richness_in(site_id, range.value)
  found
}

data SpeciesList is Json { items: List<Observed> }

fn list_species(_: Member, site_id: Int, range: Only<Range>) -> SpeciesList {
  (_, items) = species_in(site_id, range.value)
  SpeciesList { items }
}

fn richness_in(site_id: Int, range: Range) -> (Site, Richness) {
  (site, :richness(found)) = turns.read_in_turn(site_id, ResultsIn { range, topic: :richness })
    else panic("an answer is on its question's topic")
  (site, found)
}

fn species_in(site_id: Int, range: Range) -> (Site, List<Observed>) {
  (site, :species(items)) = turns.read_in_turn(site_id, ResultsIn { range, topic: :species })
    else panic("an answer is on its question's topic")
  (site, items)
}

fn nights_in(site_id: Int, range: Range) -> (Site, List<NightTotal>) {
  (site, :nights(totals)) = turns.read_in_turn(site_id, ResultsIn { range, topic: :nights })
    else panic("an answer is on its question's topic")
  (site, totals)
}

// ## Spreadsheets
// Each row names its site, so that several sites' sheets can be stacked.

fn download_curve(_: Member, site_id: Int, range: Only<Range>) -> http.Response {
  (site, found) = richness_in(site_id, range.value)
  var sheet = csv.Writer.for_people(',', [:words])
  sheet.write_row(["site", "night", "nights", "trap_nights", "individuals", "species"])
  for index, point in found.curve {
    sheet.write_row([
      site.name,
      "{point.night}",
      "{index + 1}",
      "{point.trap_nights}",
      "{point.individuals}",
      "{point.species}",
    ])
  }

  sheets.download("site-{site_id}-curve.csv", sheet)
}

fn download_estimate(_: Member, site_id: Int, range: Only<Range>) -> http.Response {
  (site, found) = richness_in(site_id, range.value)
  columns: List<(Text, Text)> = [
    ("site", site.name),
    ("from", cell(range.value.from)),
    ("to", cell(range.value.to)),
    ("nights", "{found.nights}"),
    ("trap_nights", "{found.trap_nights}"),
    ("individuals", "{found.individuals}"),
    ("observed_species", "{found.observed_species}"),
    ("singletons", "{found.singletons}"),
    ("doubletons", "{found.doubletons}"),
    ("chao1", cell(found.chao1?.estimate)),
    ("lower_95", cell(found.chao1?.lower_95)),
    ("upper_95", cell(found.chao1?.upper_95)),
    ("excluded", "{found.excluded}"),
  ]

  var sheet = csv.Writer.for_people(',', [:words])
  sheet.write_row(columns.map(((heading, _)) => heading))
  sheet.write_row(columns.map(((_, value)) => value))
  sheets.download("site-{site_id}-estimate.csv", sheet)
}

fn download_species(_: Member, site_id: Int, range: Only<Range>) -> http.Response {
  (site, items) = species_in(site_id, range.value)
  var sheet = csv.Writer.for_people(',', [:words, :words])
  sheet.write_row(["site", "species", "individuals", "nights", "first_night", "last_night"])
  for item in items {
    sheet.write_row([
      site.name,
      item.species,
      "{item.individuals}",
      "{item.nights}",
      "{item.first_night}",
      "{item.last_night}",
    ])
  }

  sheets.download("site-{site_id}-species.csv", sheet)
}

fn download_nights(_: Member, site_id: Int, range: Only<Range>) -> http.Response {
  (site, totals) = nights_in(site_id, range.value)
  var sheet = csv.Writer.for_people(',', [:words])
  sheet.write_row(["site", "night", "traps", "individuals", "species", "per_trap", "excluded"])
  for total in totals {
    sheet.write_row([
      site.name,
      "{total.night}",
      "{total.traps}",
      "{total.individuals}",
      "{total.species}",
      "{total.per_trap()}",
      "{total.excluded}",
    ])
  }

  sheets.download("site-{site_id}-nights.csv", sheet)
}

// A missing value is an empty cell, which a spreadsheet leaves out of an average, unlike a 0.
fn cell<T: Shown>(value: T?) -> Text {
  if value is some(shown) { "{shown}" } else { "" }
}
