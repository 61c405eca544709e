// Controllers upload a report for each night, and members read them back.
import error
import format { Flat }
import json { Json }
import sql { Row }
import time { Date }
import server/db { Page, Tx }
import server/http { SignedIn }
import server/owned
import server/verbs { Verbs }
import ./access { Controller, Member, Reports }
import ./corrections
import ./names
import ./outcomes { Counts, Outcome }
import ./query { Only }
import ./results
import ./sites
import ./survey { Catch, Survey }

pub fn add_routes(edit router: http.Router<Text>) {
  // The body has room for as many species as a report may have, with the longest names, even if
  // JSON's escapes make those six times as long, as they do a name that's padded with NULs.
  router.with(http.Options { ..access.for_controllers, max_body: 6 << 20, cpu: 1s }, group => {
    group.change("PUT /nights/:night", upload)
  })

  // A page of the largest reports is 25 MB, which takes about a third of a second.
  router.with(http.Options { cpu: 2s }, group => {
    group.query("GET /sites/:site_id/reports", list_reports)
  })
}

// ## Uploading

type Reason = Text where 1 <= it.char_count() <= 1_000

// `failure` is read by `reason_in`, since the library would refuse one that was cut inside an
// emoji.
data Upload is Json { counts: Counts?, failure: json.RawJson? }

fn upload(caller: SignedIn<Text>, edit tx: Tx, night: Date, sent: Upload) {
  // **What's saved is what was sent,** for that night and the key's own trap, and nothing earlier
  // goes into it.
  claim before save(_, controller, saved_night, outcome) {
    is_admitted(controller) and saved_night == night and is_what_was_sent(outcome, sent)
  }

  // **An upload is only accepted once it's saved.**
  claim if succeeds { save returned _ }

  controller = access.admit_controller(edit tx, caller)
  if not is_possible_night(night, time.date(Clock.now())) {
    fail error.bad_request("A night can't be in the future, or before 1900.")
  }

  outcome = Outcome.of(sent.counts.map(counts => names.merge_spellings(counts)), reason_in(sent))
    else fail error.bad_request("Send either counts or a failure.")
  save(edit tx, controller, night, outcome)
}

spec fn is_admitted(controller: Controller) -> Bool {
  any access.admit_controller returned admitted { identical(admitted, controller) }
}

spec fn is_what_was_sent(outcome: Outcome, sent: Upload) -> Bool {
  match outcome {
    :counts(counts) => (reason_in(sent) returns none)
      and sent.counts is some(given)
      and names.is_merge_of(counts, given)
    :failure(reason) =>
      sent.counts is none and reason_in(sent) returns some(given) and given == reason
  }
}

// `today` is in UTC, and a trap's own date may be a day ahead of that.
fn is_possible_night(night: Date, today: Date) -> Bool {
  night.year >= 1900 and time.days_between(today, night) <= 1
}

// Postgres can't store a NUL, so that becomes U+FFFD, as half of a surrogate pair does.
fn reason_in(sent: Upload) -> Text? {
  reason = (try sent.failure).decode<Reason?>() catch e {
    fail error.with_field(error.bad_request(e.reason_as_sentence()), "failure")
  }

  (try reason).replace("\u{0}", "\u{fffd}")
}

fn save(edit tx: Tx, controller: Controller, night: Date, outcome: Outcome) {
  // **It only succeeds if the database sent back a row with just this outcome.**
  claim if succeeds {
    last Tx.execute_one<Report> returned stored
      and stored is some(report)
      and report.is_just(controller, night, outcome)
  }

  // **The site's cached results end with the same commit.**
  claim if succeeds { results.forget(site_id: controller.site_id) called }

  counts: json.AsText<Counts>? = if outcome is :counts(caught) { json.AsText(caught) } else { none }
  failure: Text? = if outcome is :failure(reason) { reason } else { none }
  stored = tx.execute_one<Report>("""
    insert into {access.own_reports(controller)} (site_id, night, trap_id, counts, failure, received_at)
    values ({controller.site_id}, {night}, {controller.trap_id}, {counts}, {failure}, now())
    on conflict (site_id, night, trap_id) do update
    set counts = excluded.counts, failure = excluded.failure, received_at = excluded.received_at
    returning *
    """)

  // A proof can't see what a statement does, so that's checked. A panic rolls the upload back.
  if not (stored is some(report) and report.is_just(controller, night, outcome)) {
    panic("an upload replaces the trap's report for the night")
  }

  // A failure changes the results too, if it replaces counts.
  results.forget(edit tx, controller.site_id)
}

fn Report.is_just(self, controller: Controller, night: Date, outcome: Outcome) -> Bool {
  (@site_id, @trap_id, @night) == (controller.site_id, controller.trap_id, night)
    and Outcome.of(@counts?.value, @failure) == some(outcome)
}

// ## Reading

// Postgres has no year 0.
pub type Bound = Date where it.year >= 1, "must be in the year 1 or later"

// As in ?from=2027-06-01&to=2027-06-30. Both nights are included, and either may be left out.
pub data Range is http.Query { from: Bound? = none, to: Bound? = none }

fn reports_in(site_id: Int, range: Range) -> sql.Rows<Reports> {
  var rows = access.reports_of(site_id)
  if range.from is some(first) {
    if range.to is some(last) and last < first { fail error.bad_request("from is after to.") }
    rows = rows.where("night >= {first}")
  }

  if range.to is some(last) { rows = rows.where("night <= {last}") }
  rows
}

data Report is Row {
  site_id: Int = 0,
  night: Date,
  trap_id: Int,
  counts: json.AsText<Counts>?,
  failure: Text?,
  received_at: Moment,
}

Report is Json { skip site_id }

fn Report.is_in(self, site_id: Int, range: Range) -> Bool {
  @site_id == site_id and (range.from else @night) <= @night <= (range.to else @night)
}

// A report can be a megabyte, so few are read at a time.
const page_size = 25

fn page_of_reports(
  edit tx: Tx,
  site_id: Int,
  range: Range,
  wanted: db.PageRequest,
) -> Page<Report> {
  page = tx.page<Report>(reports_in(site_id, range), "night, trap_id", wanted)

  // A proof can't see what a statement returns, so that's checked.
  if not page.items.all(report => report.is_in(site_id, range)) {
    panic("the statement only finds the site's reports in the range")
  }

  page
}

data PagedRange is http.Query { range: Flat<Range>, paging: Flat<owned.Wanted<page_size>> }

fn list_reports(_: Member, edit tx: Tx, site_id: Int, query: Only<PagedRange>) -> Page<Report> {
  _ = sites.find(edit tx, site_id)
  page_of_reports(edit tx, site_id, query.value.range.value, query.value.paging.value.page())
}

// Adds up all of a site's reports in the range, under their corrected names. `tx` has to be a
// snapshot, so that the pages and the corrections agree.
pub fn survey_of(edit tx: Tx, site_id: Int, range: Range) -> Survey {
  // **It reads the pages for this site and range, in turn, from the first to the last.**
  claim before page_of_reports(_, site, nights, wanted) {
    site == site_id and nights == range and is_next_page(wanted.after)
  }

  claim if succeeds { last page_of_reports returned page and page.next is none }

  // **Each of their reports that has counts is added once,** and nothing else is.
  claim if succeeds { identical(result.catches, catches_in(reports_read())) }

  // **They're counted by the corrections that it read.**
  claim if succeeds {
    last corrections.read_chains returned chains and identical(result.chains, chains)
  }

  var survey = Survey(corrections.read_chains(edit tx))
  var wanted = db.PageRequest { limit: page_size }
  var previous: (Date, Int)? = none
  loop {
    invariant is_next_page(wanted.after)
    invariant identical(survey.catches, catches_in(reports_read()))

    spec earlier = survey.catches
    page = page_of_reports(edit tx, site_id, range, wanted)
    for done, report in page.items {
      invariant identical(survey.catches, earlier + catches_in(page.items[..done]))

      key = (report.night, report.trap_id)
      if previous is some(last) and key <= last {
        panic("the pages have each report once, in order")
      }

      previous = key

      outcome = Outcome.of(report.counts?.value, report.failure)
        else panic("the constraint counts_or_failure allows just one of them")
      survey.add(report.night, outcome)
    }

    if page.next is none { return survey }
    wanted.after = page.next
  }
}

spec fn is_next_page(after: Text?) -> Bool {
  if page_of_reports called {
    after is not none and last page_of_reports returned page and page.next == after
  } else {
    after is none
  }
}

spec fn reports_read() -> [Report] {
  page_of_reports.calls.flat_map(call => if call.result is some(page) { page.items } else { [] })
}

spec fn catches_in(reports: [Report]) -> [Catch] {
  reports.flat_map(report => {
    if report.counts is some(stored) {
      [Catch { night: report.night, counts: stored.value }]
    } else {
      []
    }
  })
}
