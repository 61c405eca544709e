// What a trap reports for one night.

pub type Count = Int where 0 <= it <= 1_000_000_000

// The number of moths of each species. A species may be listed with 0, and then wasn't caught.
pub type Counts = Map<Text, Count>

// A trap that worked and caught nothing has empty counts. One that failed has none at all.
pub type Outcome = counts(Counts) | failure(Text)

// Uploads and stored rows both have these two fields. Returns none unless just one is given.
pub fn Outcome.of(take counts: Counts?, take failure: Text?) -> Outcome? {
  // **A failure is never read as a catch,** and nor is a report that says nothing.
  claim match result {
    some(:counts(caught)) => old counts == some(caught) and old failure is none
    some(:failure(reason)) => old failure == some(reason) and old counts is none
    none => (old counts is none) == (old failure is none)
  }

  if counts is some(caught) {
    return if failure is none { :counts(caught) } else { none }
  }

  :failure(try failure)
}
