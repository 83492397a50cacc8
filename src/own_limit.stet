// In a finished product, the blend's own lines count toward a limit on the blend. A trace can't see
// that, since it starts from those lines.
import ./book { Limit }
import ./expansion { Shares }
import ./names { Name }

// Whether `counted` is what was traced, except that all of each of the sheet's first `own_lines`
// lines counts toward the limit on the blend.
pub spec fn is_counted(
  counted: [Shares],
  traced: [Shares],
  limits: [Limit],
  blend: Name,
  own_lines: Int,
) -> Bool {
  counted.size == limits.size and traced.size == limits.size and every i in 0..limits.size {
    counted[i].whole == traced[i].whole
      and counted[i].parts.size == traced[i].parts.size
      and every line in 0..traced[i].parts.size {
        is_own = limits[i].name.key == blend.key and line < own_lines
        counted[i].parts[line] == if is_own { traced[i].whole } else { traced[i].parts[line] }
      }
  }
}

// `traced` has the shares for each limit.
pub fn count_lines(
  traced: [Shares],
  limits: [Limit],
  blend: Name,
  own_lines: Size,
) -> List<Shares> {
  require traced.size == limits.size
  claim is_counted(result, traced, limits, blend, own_lines)

  List.filled_by(limits.size, i => {
    if limits[i].name.key == blend.key { in_full(traced[i], own_lines) } else { traced[i] }
  })
}

// No share is lost, since one of these lines that had the blend in it would be a circle.
fn in_full(shares: Shares, own_lines: Size) -> Shares {
  parts = List.filled_by(shares.parts.size, line => {
    if line < own_lines { shares.whole } else { shares.parts[line] }
  })

  Shares { parts, whole: shares.whole }
}
