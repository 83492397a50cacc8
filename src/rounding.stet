// Shares out the scale's steps. A mass times a strength can be too large for an Int, which is all
// that `decimal.split_by_weights` takes.
import big { Integer }

// Rounds every share down, and gives the steps that are left over to the lines that lost the most,
// or the earlier of a tie.
pub fn split(steps: Int, proportions: [Integer]) -> List<Int> {
  require steps >= 0, proportions.size > 0, proportions.all(each => each.sign() > 0)
  spec total = proportions.sum(each => each.value())
  claim result.size == proportions.size and result.sum() == steps
  claim every i in 0..result.size {
    result[i] >= 0 and (result[i] * total - steps * proportions[i].value()).abs() < total
  }

  var whole = Integer.from_int(0)
  for each in proportions { whole = whole.add(each) }

  var counts = List<Int>(), losses = List<Integer>()
  prove whole.value() == total and total > 0
  for at, each in proportions {
    invariant counts.size == at and losses.size == at
    invariant every i in 0..at {
      counts[i] >= 0
        and 0 <= losses[i].value() < total
        and counts[i] * total + losses[i].value() == steps * proportions[i].value()
    }

    share = each.mul_int(steps).div_rem_floor(whole) else panic("every proportion is positive")
    counts.push(share.quotient.to_int() else panic("a share is at most all the steps"))
    losses.push(share.remainder)
  }

  with_left_over(counts, losses, steps - counts.sum())
}

// `losses` has what each line lost by being rounded down.
fn with_left_over(rounded_down: [Int], losses: [Integer], left_over: Int) -> List<Int> {
  require rounded_down.size == losses.size
  claim result.size == rounded_down.size and result.sum() == rounded_down.sum() + left_over
  claim every i in 0..result.size {
    result[i] == rounded_down[i] or (result[i] == rounded_down[i] + 1 and losses[i].value() != 0)
  }

  var losers = List.filled_by(losses.size, line => line).filter(line => not losses[line].is_zero())
  losers.sort_with((a, b) => losses[a].compare(losses[b]) > 0)

  var counts = copy rounded_down
  for at, line in losers[..left_over] {
    // No line comes twice, so none gains more than a step.
    invariant every later in at..losers.size {
      counts[losers[later]] == rounded_down[losers[later]]
    }

    counts[line] += 1
  }

  counts
}
