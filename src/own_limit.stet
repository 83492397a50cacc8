// In a finished product, the blend's own lines count toward a limit on the blend. A trace can't see
// that, since it starts from those lines.
import ./book { Limit }
import ./expansion { Shares }
import ./names { Name }

// Whether `counted` is what was traced, except that all of each of the sheet's first `own_lines`
// lines counts toward the limit on the blend.
pub spec fn is_counted(
  counted: [Shares],
  traced: [Shares],
  limits: [Limit],
  blend: Name,
  own_lines: Int,
) -> Bool {
  counted.size == limits.size and traced.size == limits.size and every i in 0..limits.size {
    counted[i].whole == traced[i].whole
      and counted[i].parts.size == traced[i].parts.size
      and every line in 0..traced[i].parts.size {
        is_own = limits[i].name.key == blend.key and line < own_lines
        counted[i].parts[line] == if is_own { traced[i].whole } else { traced[i].parts[line] }
      }
  }
}

// `shares` has those that were traced, for each limit.
pub fn count_lines(
  take shares: List<Shares>,
  limits: [Limit],
  blend: Name,
  own_lines: Size,
) -> List<Shares> {
  require shares.size == limits.size
  claim is_counted(result, old shares, limits, blend, own_lines)

  for i, limit in limits {
    if limit.name.key != blend.key { continue }

    // Nothing is overwritten, since a line that had the blend in it would be a circle.
    for line in 0..own_lines { shares[i].parts[line] = shares[i].whole }
  }

  shares
}
