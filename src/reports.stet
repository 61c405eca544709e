// The stored reports, which are read a page at a time, and the route that lists them.
import error
import format { Flat }
import json { Json }
import sql { Row }
import time { Date }
import server/db { Page, Tx }
import server/http
import server/owned
import server/verbs { Verbs }
import ./access { Member, Reports }
import ./outcomes { Counts }
import ./query { Only }
import ./ranges { Range }
import ./sites

pub fn add_routes(edit router: http.Router<Text>) {
  // A page of the largest reports is 25 MB, which takes about a third of a second.
  router.with(http.Options { cpu: 2s }, group => {
    group.query("GET /sites/:site_id/reports", list_reports)
  })
}

fn reports_in(site_id: Int, range: Range) -> sql.Rows<Reports> {
  var rows = access.reports_of(site_id)
  if range.from is some(first) {
    if range.to is some(last) and last < first { fail error.bad_request("from is after to.") }
    rows = rows.where("night >= {first}")
  }

  if range.to is some(last) { rows = rows.where("night <= {last}") }
  rows
}

pub data Report is Row {
  site_id: Int = 0,
  night: Date,
  trap_id: Int,
  counts: json.AsText<Counts>?,
  failure: Text?,
  received_at: Moment,
}

Report is Json { skip site_id }

fn Report.is_in(self, site_id: Int, range: Range) -> Bool {
  @site_id == site_id and (range.from else @night) <= @night <= (range.to else @night)
}

// A report can be a megabyte, so few are read at a time.
pub const page_size = 25

pub fn page_of_reports(
  edit tx: Tx,
  site_id: Int,
  range: Range,
  wanted: db.PageRequest,
) -> Page<Report> {
  page = tx.page<Report>(reports_in(site_id, range), "night, trap_id", wanted)

  // A proof can't see what a statement returns, so that's checked.
  if not page.items.all(report => report.is_in(site_id, range)) {
    panic("the statement only finds the site's reports in the range")
  }

  page
}

data PagedRange is http.Query { range: Flat<Range>, paging: Flat<owned.Wanted<page_size>> }

fn list_reports(_: Member, edit tx: Tx, site_id: Int, query: Only<PagedRange>) -> Page<Report> {
  _ = sites.find(edit tx, site_id)
  page_of_reports(edit tx, site_id, query.value.range.value, query.value.paging.value.page())
}
