// Amounts of money, and how one is split across objectives.
import error

// Ten billion dollars. A full page of these still has a total that JavaScript reads exactly.
pub const max_cents = 1_000_000_000_000

// A negative amount is a refund, or reverses a mistake.
pub type Cents = Int where -max_cents <= it <= max_cents

// This can be as large as an amount, so a caller who knows the exact shares can give them as
// weights.
pub type Weight = Int where 1 <= it <= max_cents

pub const max_shares = 50

// The largest whole number that JavaScript reads exactly.
const max_figure = (1 << 53) - 1

// A sum of any number of amounts, as a reply or a download shows it.
pub type Figure = Int where -max_figure <= it <= max_figure

pub spec fn is_too_large(cents: Int) -> Bool { cents.abs() > 9_007_199_254_740_991 }

pub fn figure(cents: i128) -> Figure {
  claim fails == is_too_large(cents)
  claim if succeeds { result == cents }

  if not (-max_figure <= cents <= max_figure) {
    fail error.bad_request("a figure is too large to give exactly", code: "total_too_large")
  }

  Int(cents)
}

// What a weight is due, in whole cents. It's rounded toward zero.
pub spec fn due(amount: Int, weight: Int, weights: [Weight]) -> Int {
  amount * weight / weights.sum()
}

// Returns a share for each weight. The first also gets the cents that rounding leaves over.
pub fn split(amount: Cents, weights: [Weight]) -> List<Cents> {
  proved require 1 <= weights.size <= max_shares
  claim never panics
  claim result.size == weights.size and result.sum() == amount
  claim every at in 1..weights.size { result[at] == due(amount, weights[at], weights) }

  // Nobody is credited for a cost, or charged for a refund, or given more than the whole of either.
  claim every share in result { min(amount, 0) <= share <= max(amount, 0) }

  // The first objective doesn't lose by being first, and gains at most a cent for each of the
  // others.
  claim 0 <= result[0].abs() - due(amount, weights[0], weights).abs() < weights.size

  whole = weights.sum()
  var shares = List<Cents>(), given = 0
  for at, weight in weights {
    invariant shares.size == at and given == shares.sum()
    invariant every done in 0..at { shares[done] == due(amount, weights[done], weights) }
    invariant every share in shares { min(amount, 0) <= share <= max(amount, 0) }
    invariant every share in shares { share.abs() <= given.abs() }
    invariant if amount >= 0 { given >= 0 } else { given <= 0 }

    // Each share so far was rounded down by less than a cent.
    invariant 0 <= amount.abs() * weights[..at].sum() - given.abs() * whole <= at * (whole - 1)

    share = part_of(amount, weight, whole)
    shares.push(share)
    given += share
  }

  shares[0] += amount - given
  shares
}

fn part_of(amount: Cents, weight: Weight, whole: Int) -> Cents {
  proved require weight <= whole
  claim never panics
  claim result == amount * weight / whole
  claim min(amount, 0) <= result <= max(amount, 0)
  claim 0 <= amount.abs() * weight - result.abs() * whole < whole

  Int(i128(amount) * i128(weight) / i128(whole))
}
