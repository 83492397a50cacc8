// Shares out the scale's steps. A mass times a strength can be too large for an Int, which is all
// that `decimal.split_by_weights` takes.
import big { Integer }

// Rounds every share down, and gives the steps that are left over to the lines that lost the most,
// or the earlier of a tie.
pub fn split(steps: Int, proportions: [Integer]) -> List<Int> {
  require steps >= 0, proportions.size > 0, proportions.all(each => each.sign() > 0)
  spec total = proportions.sum(each => each.value())
  claim result.size == proportions.size and result.sum() == steps
  claim every i in 0..result.size {
    result[i] >= 0 and (result[i] * total - steps * proportions[i].value()).abs() < total
  }

  var whole = Integer.from_int(0)
  for each in proportions { whole = whole.add(each) }

  var counts = List<Int>(), losses = List<Integer>()
  for each in proportions {
    share = each.mul_int(steps).div_rem_floor(whole) else panic("every proportion is positive")
    counts.push(share.quotient.to_int() else panic("a share is at most all the steps"))
    losses.push(share.remainder)
  }

  var losers = List.filled_by(losses.size, line => line).filter(line => not losses[line].is_zero())
  losers.sort_with((a, b) => losses[a].compare(losses[b]) > 0)
  left_over = steps - counts.sum()
  for line in losers[..left_over] { counts[line] += 1 }

  counts
}
