// Reads a site's reports, and the project's corrections, into a survey.
import sql { Row }
import time { Date }
import server/db { Tx }
import ./access
import ./chains { Chains }
import ./outcomes { Outcome }
import ./ranges { Range }
import ./reports { Report, page_of_reports }
import ./survey { Catch, Survey }

// Adds up all of a site's reports in the range, under their corrected names. `tx` has to be a
// snapshot, so that the pages and the corrections agree.
pub fn survey_of(edit tx: Tx, site_id: Int, range: Range) -> Survey {
  // **It reads the pages for this site and range, in turn, from the first to the last.**
  claim before page_of_reports(_, site, nights, wanted) {
    site == site_id and nights == range and is_next_page(wanted.after)
  }

  claim if succeeds { last page_of_reports returned page and page.next is none }

  // **Each of their reports that has counts is added once,** and nothing else is.
  claim if succeeds { identical(result.catches, catches_in(reports_read())) }

  // **They're counted by the corrections that it read.**
  claim if succeeds {
    last read_chains returned chains and identical(result.chains, chains)
  }

  var survey = Survey(read_chains(edit tx))
  var wanted = db.PageRequest { limit: reports.page_size }
  var previous: (Date, Int)? = none
  loop {
    invariant is_next_page(wanted.after)
    invariant identical(survey.catches, catches_in(reports_read()))

    spec earlier = survey.catches
    page = page_of_reports(edit tx, site_id, range, wanted)
    for done, report in page.items {
      invariant identical(survey.catches, earlier + catches_in(page.items[..done]))

      key = (report.night, report.trap_id)
      if previous is some(last) and key <= last {
        panic("the pages have each report once, in order")
      }

      previous = key

      outcome = Outcome.of(report.counts?.value, report.failure)
        else panic("the constraint counts_or_failure allows just one of them")
      survey.add(report.night, outcome)
    }

    if page.next is none { return survey }
    wanted.after = page.next
  }
}

data Link is Row { name: Text, counts_as: Text? }

fn read_chains(edit tx: Tx) -> Chains {
  links = tx.all<Link>("select name, counts_as from {access.corrections()}")
  Chains(Map.of(links, link => (link.name, link.counts_as)))
}

spec fn is_next_page(after: Text?) -> Bool {
  if page_of_reports called {
    after is not none and last page_of_reports returned page and page.next == after
  } else {
    after is none
  }
}

spec fn reports_read() -> [Report] {
  page_of_reports.calls.flat_map(call => if call.result is some(page) { page.items } else { [] })
}

spec fn catches_in(reports: [Report]) -> [Catch] {
  reports.flat_map(report => {
    if report.counts is some(stored) {
      [Catch { night: report.night, counts: stored.value }]
    } else {
      []
    }
  })
}
