// How good a maze is, and how good one could be, going by limits on its counts.

// These mean what they do in a Survey.
pub data Counts { length: Int, dead_ends: Int, reachable: Int }

// A product favors a maze that has every quality. With only length and dead ends in it, the winner
// is one corridor lined with stubs, where nobody can get lost. So it also counts the passages that
// lead to dead ends: the positions that are neither on the route nor in a dead end's last two
// steps.
pub inline fn Counts.score(self) -> F64 {
  passages = max(@reachable - (@length + 1) - 2 * @dead_ends, 0)
  F64(@length) * F64(@dead_ends + 1) * F64(passages + 1).sqrt()
}

// This is far more than rounding can add up to.
const margin = 1.0e-9

// The score that a change has to reach to be kept. It's a random share below the current one, and
// that takes a logarithm, so most scores are only compared with an estimate that's a little lower.
pub type Bar { current: F64, temperature: F64, luck: F64, pub readonly estimate: F64 }

// The luck is at least 0 and less than 1.
pub inline fn Bar.new(current: F64, temperature: F64, luck: F64) -> Bar {
  most_loss = temperature * luck / (1.0 - luck).sqrt()
  Bar { current, temperature, luck, estimate: current * (1.0 - margin - most_loss) }
}

// Any maze meets this one.
pub fn Bar.lowest() -> Bar { Bar(0.0, 0.0, 0.0) }

pub inline fn Bar.is_met_by(self, score: F64) -> Bool {
  least = @luck * (1.0 + @luck * (0.5 + @luck * (1.0 / 3.0)))  // The logarithm's series begins so.
  score >= @estimate
    and (score >= @current * (1.0 + margin - @temperature * least) or score >= @exact())
}

fn Bar.exact(self) -> F64 {
  allowed_loss = -@temperature * (1.0 - @luck).ln()
  @current * (1.0 - allowed_loss)
}

// Returns false only if every regular maze within these limits scores less than the target.
//
// The length, twice one more than the dead ends, and one more than the passages add up to
// `reachable + 2`. The score is highest at two fifths, two fifths and one fifth of that, and if
// one of the first two is held lower, the other is best at two thirds of the rest.
pub inline fn could_reach(limits: Counts, target: F64) -> Bool {
  (sum, most_ends) = (F64(limits.reachable + 2), F64(2 * (limits.dead_ends + 1)))
  length = lesser(F64(limits.length), (sum - lesser(most_ends, 0.4 * sum)) * (2.0 / 3.0))
  ends = lesser(most_ends, (sum - length) * (2.0 / 3.0))
  product = length * ends
  product * product * (sum - length - ends) >= (4.0 - margin) * target * target.abs()
}

// `min` takes several instructions, to allow for NaN.
inline fn lesser(a: F64, b: F64) -> F64 {
  if a < b { a } else { b }
}
