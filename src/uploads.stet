// The route by which a trap's controller uploads its report for a night.
import error
import json { Json }
import time { Date }
import server/db { Tx }
import server/http { SignedIn }
import server/verbs { Verbs }
import ./access { Controller }
import ./cache
import ./names
import ./outcomes { Counts, Outcome }
import ./reports { Report }

pub fn add_routes(edit router: http.Router<Text>) {
  // The body has room for as many species as a report may have, with the longest names, even if
  // JSON's escapes make those six times as long, as they do a name that's padded with NULs.
  router.with(http.Options { ..access.for_controllers, max_body: 6 << 20, cpu: 1s }, group => {
    group.change("PUT /nights/:night", receive)
  })
}

type Reason = Text where 1 <= it.char_count() <= 1_000

// `failure` is read by `reason_in`, since the library would refuse one that was cut inside an
// emoji.
data Upload is Json { counts: Counts?, failure: json.RawJson? }

fn receive(caller: SignedIn<Text>, edit tx: Tx, night: Date, sent: Upload) {
  // **What's saved is what was sent,** for that night and the key's own trap, and nothing earlier
  // goes into it.
  claim before save(_, controller, saved_night, outcome) {
    is_admitted(controller) and saved_night == night and is_what_was_sent(outcome, sent)
  }

  // **An upload is only accepted once it's saved.**
  claim if succeeds { save returned _ }

  controller = access.admit_controller(edit tx, caller)
  if not is_possible_night(night, time.date(Clock.now())) {
    fail error.bad_request("A night can't be in the future, or before 1900.")
  }

  outcome = Outcome.of(sent.counts.map(counts => names.merge_spellings(counts)), reason_in(sent))
    else fail error.bad_request("Send either counts or a failure.")
  save(edit tx, controller, night, outcome)
}

spec fn is_admitted(controller: Controller) -> Bool {
  any access.admit_controller returned admitted { identical(admitted, controller) }
}

spec fn is_what_was_sent(outcome: Outcome, sent: Upload) -> Bool {
  match outcome {
    :counts(counts) => (reason_in(sent) returns none)
      and sent.counts is some(given)
      and names.is_merge_of(counts, given)
    :failure(reason) =>
      sent.counts is none and reason_in(sent) returns some(given) and given == reason
  }
}

// `today` is in UTC, and a trap's own date may be a day ahead of that.
fn is_possible_night(night: Date, today: Date) -> Bool {
  night.year >= 1900 and time.days_between(today, night) <= 1
}

// Postgres can't store a NUL, so that becomes U+FFFD, as half of a surrogate pair does.
fn reason_in(sent: Upload) -> Text? {
  reason = (try sent.failure).decode<Reason?>() catch e {
    fail error.with_field(error.bad_request(e.reason_as_sentence()), "failure")
  }

  (try reason).replace("\u{0}", "\u{fffd}")
}

fn save(edit tx: Tx, controller: Controller, night: Date, outcome: Outcome) {
  // **It only succeeds if the database sent back a row with just this outcome.**
  claim if succeeds {
    last Tx.execute_one<Report> returned stored
      and stored is some(report)
      and is_just(report, controller, night, outcome)
  }

  // **The site's cached results end with the same commit.**
  claim if succeeds { cache.forget(site_id: controller.site_id) called }

  counts: json.AsText<Counts>? = if outcome is :counts(caught) { json.AsText(caught) } else { none }
  failure: Text? = if outcome is :failure(reason) { reason } else { none }
  stored = tx.execute_one<Report>("""
    insert into {access.own_reports(controller)} (site_id, night, trap_id, counts, failure, received_at)
    values ({controller.site_id}, {night}, {controller.trap_id}, {counts}, {failure}, now())
    on conflict (site_id, night, trap_id) do update
    set counts = excluded.counts, failure = excluded.failure, received_at = excluded.received_at
    returning *
    """)

  // A proof can't see what a statement does, so that's checked. A panic rolls the upload back.
  if not (stored is some(report) and is_just(report, controller, night, outcome)) {
    panic("an upload replaces the trap's report for the night")
  }

  // A failure changes the results too, if it replaces counts.
  cache.forget(edit tx, controller.site_id)
}

fn is_just(report: Report, controller: Controller, night: Date, outcome: Outcome) -> Bool {
  (report.site_id, report.trap_id, report.night) == (controller.site_id, controller.trap_id, night)
    and Outcome.of(report.counts?.value, report.failure) == some(outcome)
}
