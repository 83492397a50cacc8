// Asks Python's fractions module how much of each limited thing is in each root of a trace.
// expansion.py answers the port.
import big { Nat }
import ./trace { Trace }

// For one limit: `parts[i] / whole` of root i, by weight, counts toward it. That can be more than
// 1, since the tops of a supplier's ranges can add up to more than 100%.
pub data Shares { parts: List<Nat>, whole: Nat } where whole.compare(Nat.zero()) > 0

pub port Fractions {
  // Returns the shares for each limit, in order. A material with no data adds only its own name.
  expand(trace: Trace, limit_count: Size) readonly -> List<Shares>
    guarded claim result.size == limit_count
    guarded claim result.all(shares => shares.parts.size == trace.roots.size)
}
