// The routes that give a site's curve, estimate, species and nightly catches for a range of nights.
import csv
import error
import json { Json }
import settings
import server/cached
import server/db { Tx }
import server/http
import server/sheets
import server/slots
import server/verbs { Verbs }
import ./access { Member }
import ./query { Only }
import ./ranges { Range }
import ./sites { Site }
import ./survey { NightTotal, Observed, Richness }
import ./surveying

const time_limit = 120s

pub fn add_routes(edit router: http.Router<Text>) {
  // Many years of reports take seconds to add up. With a time limit of their own, several such
  // requests can run at once, and the limit on CPU time is for each page of reports.
  router.with(http.Options { time_limit, cpu: 2s }, group => {
    group.read("GET /sites/:site_id/richness", show_richness)
    group.read("GET /sites/:site_id/curve.csv", download_curve)
    group.read("GET /sites/:site_id/estimate.csv", download_estimate)
    group.read("GET /sites/:site_id/species", list_species)
    group.read("GET /sites/:site_id/species.csv", download_species)
    group.read("GET /sites/:site_id/nights.csv", download_nights)
  })
}

fn show_richness(_: Member, site_id: Int, range: Only<Range>) -> Richness {
  (_, found) = richness_in(site_id, range.value)
  found
}

data SpeciesList is Json { items: List<Observed> }

fn list_species(_: Member, site_id: Int, range: Only<Range>) -> SpeciesList {
  (_, items) = species_in(site_id, range.value)
  SpeciesList { items }
}

fn richness_in(site_id: Int, range: Range) -> (Site, Richness) {
  (site, :richness(found)) = read_in_turn(site_id, ResultsIn { range, topic: :richness })
    else panic("an answer is on its question's topic")
  (site, found)
}

fn species_in(site_id: Int, range: Range) -> (Site, List<Observed>) {
  (site, :species(items)) = read_in_turn(site_id, ResultsIn { range, topic: :species })
    else panic("an answer is on its question's topic")
  (site, items)
}

fn nights_in(site_id: Int, range: Range) -> (Site, List<NightTotal>) {
  (site, :nights(totals)) = read_in_turn(site_id, ResultsIn { range, topic: :nights })
    else panic("an answer is on its question's topic")
  (site, totals)
}

// ## Taking turns
// A request for results holds one of the database's connections for as long as its range takes to
// add up. So only some may run at once, and the others wait without one.

pub data Turns { in_all: Int, per_member: Int }

// The library keeps two of the connections for statements outside a transaction. Results leave a
// quarter of the rest for uploads and other work, and a member leaves a quarter of the turns.
pub fn Turns.new(connections: Int) -> Turns {
  in_all = max((connections - 2) * 3 / 4, 1)
  Turns { in_all, per_member: max(in_all * 3 / 4, 1) }
}

pub fn read_in_turn(site_id: Int, question: ResultsIn) -> (Site, Answer) {
  turns = settings.Given<Turns>.get()
  slots.run_when_free("results", () => turns.in_all, time_limit, turns.per_member, () => {
    db.snapshot(tx => {
      site = sites.find(edit tx, site_id)
      (site, ask(edit tx, site, question))
    })
  }) else fail error.unavailable(code: "busy")
}

// ## Spreadsheets
// Each row names its site, so that several sites' sheets can be stacked.

fn download_curve(_: Member, site_id: Int, range: Only<Range>) -> http.Response {
  (site, found) = richness_in(site_id, range.value)
  var sheet = csv.Writer.for_people(',', [:words])
  sheet.write_row(["site", "night", "nights", "trap_nights", "individuals", "species"])
  for index, point in found.curve {
    sheet.write_row([
      site.name,
      "{point.night}",
      "{index + 1}",
      "{point.trap_nights}",
      "{point.individuals}",
      "{point.species}",
    ])
  }

  sheets.download("site-{site_id}-curve.csv", sheet)
}

fn download_estimate(_: Member, site_id: Int, range: Only<Range>) -> http.Response {
  (site, found) = richness_in(site_id, range.value)
  columns: List<(Text, Text)> = [
    ("site", site.name),
    ("from", cell(range.value.from)),
    ("to", cell(range.value.to)),
    ("nights", "{found.nights}"),
    ("trap_nights", "{found.trap_nights}"),
    ("individuals", "{found.individuals}"),
    ("observed_species", "{found.observed_species}"),
    ("singletons", "{found.singletons}"),
    ("doubletons", "{found.doubletons}"),
    ("chao1", cell(found.chao1?.estimate)),
    ("lower_95", cell(found.chao1?.lower_95)),
    ("upper_95", cell(found.chao1?.upper_95)),
    ("excluded", "{found.excluded}"),
  ]

  var sheet = csv.Writer.for_people(',', [:words])
  sheet.write_row(columns.map(((heading, _)) => heading))
  sheet.write_row(columns.map(((_, value)) => value))
  sheets.download("site-{site_id}-estimate.csv", sheet)
}

fn download_species(_: Member, site_id: Int, range: Only<Range>) -> http.Response {
  (site, items) = species_in(site_id, range.value)
  var sheet = csv.Writer.for_people(',', [:words, :words])
  sheet.write_row(["site", "species", "individuals", "nights", "first_night", "last_night"])
  for item in items {
    sheet.write_row([
      site.name,
      item.species,
      "{item.individuals}",
      "{item.nights}",
      "{item.first_night}",
      "{item.last_night}",
    ])
  }

  sheets.download("site-{site_id}-species.csv", sheet)
}

fn download_nights(_: Member, site_id: Int, range: Only<Range>) -> http.Response {
  (site, totals) = nights_in(site_id, range.value)
  var sheet = csv.Writer.for_people(',', [:words])
  sheet.write_row(["site", "night", "traps", "individuals", "species", "per_trap", "excluded"])
  for total in totals {
    sheet.write_row([
      site.name,
      "{total.night}",
      "{total.traps}",
      "{total.individuals}",
      "{total.species}",
      "{total.per_trap()}",
      "{total.excluded}",
    ])
  }

  sheets.download("site-{site_id}-nights.csv", sheet)
}

// A missing value is an empty cell, which a spreadsheet leaves out of an average, unlike a 0.
fn cell<T: Shown>(value: T?) -> Text {
  if value is some(shown) { "{shown}" } else { "" }
}

// ## The cache
// Its entries belong to a site's id, and last until `forget` is called for that site, or
// `forget_all` is.

// A list of species can be far larger than the richness, so each topic has an entry of its own.
pub type Topic = richness | species | nights
pub data ResultsIn is Json { range: Range, topic: Topic }

pub type Answer = richness(Richness) | species(List<Observed>) | nights(List<NightTotal>)
pub Answer is Json

ResultsIn is cached.Question<Text> {
  name = "richness"
  ttl = forever
  ends_at_changes = false  // The library only tracks changes to a member's or a tenant's rows.

  fn answer(self, owner: Text, edit tx: Tx) -> Answer {
    // **An entry holds the results of its own site and range.**
    claim before surveying.survey_of(_, site_id, range) {
      owner.to_int() == some(site_id) and range == @range
    }

    claim if succeeds {
      last surveying.survey_of returned survey and match result {
        :richness(found) => @topic is :richness and found == survey.richness()
        :species(items) => @topic is :species and items == survey.species_list()
        :nights(totals) => @topic is :nights and totals == survey.nightly()
      }
    }

    site_id = owner.to_int() else panic("an entry's owner is a site's id")
    survey = surveying.survey_of(edit tx, site_id, @range)
    match @topic {
      :richness => :richness(survey.richness())
      :species => :species(survey.species_list())
      :nights => :nights(survey.nightly())
    }
  }
}

fn ask(edit tx: Tx, site: Site, question: ResultsIn) -> Answer {
  claim before cached.get<ResultsIn, Text>(_, owner, asked) {
    owner == "{site.id.value}" and asked == question
  }

  cached.get(edit tx, "{site.id.value}", question)
}

// Ends the site's cached results on every copy of the server, when `tx` commits.
pub fn forget(edit tx: Tx, site_id: Int) {
  claim cached.forget<ResultsIn, Text>(owner: "{site_id}") called

  cached.forget<ResultsIn, Text>(edit tx, "{site_id}")
}

// The same, for every site.
pub fn forget_all(edit tx: Tx) {
  claim cached.forget_everyones<ResultsIn, Text> called

  cached.forget_everyones<ResultsIn, Text>(edit tx)
}
