// Keeps results once they've been worked out. An entry belongs to a site's id, and lasts until
// `forget` is called for that site, or `forget_all` is.
import json { Json }
import server/cached
import server/db { Tx }
import ./ranges { Range }
import ./sites { Site }
import ./survey { NightTotal, Observed, Richness }
import ./surveying

// A list of species can be far larger than the richness, so each topic has an entry of its own.
pub type Topic = richness | species | nights
pub data ResultsIn is Json { range: Range, topic: Topic }

pub type Answer = richness(Richness) | species(List<Observed>) | nights(List<NightTotal>)
pub Answer is Json

ResultsIn is cached.Question<Text> {
  name = "richness"
  ttl = forever
  ends_at_changes = false  // The library only tracks changes to a member's or a tenant's rows.

  fn answer(self, owner: Text, edit tx: Tx) -> Answer {
    // **An entry holds the results of its own site and range.**
    claim before surveying.survey_of(_, site_id, range) {
      owner.to_int() == some(site_id) and range == @range
    }

    claim if succeeds {
      last surveying.survey_of returned survey and match result {
        :richness(found) => @topic is :richness and found == survey.richness()
        :species(items) => @topic is :species and items == survey.species_list()
        :nights(totals) => @topic is :nights and totals == survey.nightly()
      }
    }

    site_id = owner.to_int() else panic("an entry's owner is a site's id")
    survey = surveying.survey_of(edit tx, site_id, @range)
    match @topic {
      :richness => :richness(survey.richness())
      :species => :species(survey.species_list())
      :nights => :nights(survey.nightly())
    }
  }
}

pub fn ask(edit tx: Tx, site: Site, question: ResultsIn) -> Answer {
  claim before cached.get<ResultsIn, Text>(_, owner, asked) {
    owner == "{site.id.value}" and asked == question
  }

  cached.get(edit tx, "{site.id.value}", question)
}

// Ends the site's cached results on every copy of the server, when `tx` commits.
pub fn forget(edit tx: Tx, site_id: Int) {
  claim cached.forget<ResultsIn, Text>(owner: "{site_id}") called

  cached.forget<ResultsIn, Text>(edit tx, "{site_id}")
}

// The same, for every site.
pub fn forget_all(edit tx: Tx) {
  claim cached.forget_everyones<ResultsIn, Text> called

  cached.forget_everyones<ResultsIn, Text>(edit tx)
}
