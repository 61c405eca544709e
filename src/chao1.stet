// The bias-corrected Chao1 estimate of how many species a site holds, and its 95% interval. The
// formulas are Chao's, as the EstimateS user's guide gives them. In its terms, singletons are f1
// and doubletons are f2: the species of which just one moth was caught, and just two.
import json { Json }

// A number of species, to the nearest hundredth.
pub type Species = Decimal(2)

pub data Estimate { estimate: Species, lower_95: Species, upper_95: Species }
  where lower_95 <= estimate <= upper_95

pub Estimate is Json

// `totals` has the number of moths of each species that was observed. With no moths there's nothing
// to estimate from, and the result is none.
pub fn estimate(totals: [Int]) -> Estimate? {
  require totals.all(total => total >= 1)
  claim (result is none) == totals.is_empty()
  claim if result is some(found) { is_chao1(found.estimate.units, totals) }

  // **Never below what was seen.**
  claim if result is some(found) { found.estimate.units >= 100 * totals.size }
  claim if result is some(found) { found.lower_95.units >= 100 * totals.size }

  if totals.is_empty() { return none }

  singletons = totals.count(total => total == 1)
  doubletons = totals.count(total => total == 2)
  unseen = Species.from_ratio(singletons * (singletons - 1), 2 * (doubletons + 1), :half_up)
    else panic("the species fit in memory, so the square of their number fits in a Decimal")
  (least, most) = if singletons >= 2 {
    log_normal_bounds(F64(totals.size), F64(singletons), F64(doubletons))
  } else {
    (0.0, most_unseen_without_singletons(totals))
  }

  observed = Species.units(100 * totals.size)
  Estimate {
    estimate: observed + unseen,
    lower_95: observed + rounded(least),
    upper_95: observed + rounded(most),
  }
}

// Whether this many hundredths is S + f1(f1 - 1) / (2(f2 + 1)), to within half of one.
pub spec fn is_chao1(hundredths: Int, totals: [Int]) -> Bool {
  f1 = totals.count(total => total == 1)
  f2 = totals.count(total => total == 2)
  excess = (hundredths - 100 * totals.size) * 2 * (f2 + 1) - 100 * f1 * (f1 - 1)
  -(f2 + 1) <= excess <= f2 + 1
}

const z_95 = 1.96

// The prover can't follow `exp`, so this is checked as the program runs.
type Factor = F64 where it >= 1.0

// Returns the interval for the number of unseen species, which Chao (1987) takes to be log-normal.
fn log_normal_bounds(observed: F64, f1: F64, f2: F64) -> (F64, F64) {
  claim if 2.0 <= f1 <= 1e17 and 0.0 <= f2 <= 1e17 { result.0 >= 0.0 }

  unseen = f1 * (f1 - 1.0) / (2.0 * (f2 + 1.0))
  last_term = if f2 > 0.0 {
    f1.powi(2) * f2 * (f1 - 1.0).powi(2) / (4.0 * (f2 + 1.0).powi(4))
  } else {
    -f1.powi(4) / (4.0 * (observed + unseen))
  }

  variance = unseen + f1 * (2.0 * f1 - 1.0).powi(2) / (4.0 * (f2 + 1.0).powi(2)) + last_term
  factor: Factor = (z_95 * (variance / unseen.powi(2)).log1p().sqrt()).exp()
  (unseen / factor, unseen * factor)
}

// With fewer than two singletons no species is estimated to be unseen, and the log-normal interval
// is undefined. This bound goes by the chance e^-n of missing a species that was caught n times.
// The lower bound that's published with it can be above the estimate, so we use 0 for that.
fn most_unseen_without_singletons(totals: [Int]) -> F64 {
  var missed = 0.0, spread = 0.0, weighted = 0.0, moths = 0.0
  for total in totals {
    chance = (-F64(total)).exp()
    missed += chance
    spread += chance * (1.0 - chance)
    weighted += chance * F64(total)
    moths += F64(total)
  }

  variance = spread - weighted.powi(2) / moths
  share_missed = missed / F64(totals.size)
  (missed + z_95 * variance.sqrt()) / (1.0 - share_missed)
}

fn rounded(species: F64) -> Species {
  claim if species >= 0.0 { result.units >= 0 }

  Species.from_float(species, :half_up) else panic("the variance is positive, so a bound is finite")
}
