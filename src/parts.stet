// Divides money or time into whole parts that add up exactly.
import ./units { Amount }

// Divides `amount` in the proportions of `figures`, or equally if they're all zero.
pub fn divide(amount: Amount, figures: [Amount]) -> List<Amount> {
  require figures.size >= 1
  claim result.size == figures.size and result.sum() == amount
  claim every at in 0..figures.size {
    is_fair(result[at], amount, figures[at], figures.sum(), figures.size)
  }

  claim if figures.sum() > 0 { favors_losers(result, amount, figures) }
  claim if figures.sum() == 0 {
    every at in 1..figures.size { result[at - 1] >= result[at] }
  }

  if figures.all(figure => figure == 0) {
    divide_by_weight(amount, List<Amount>.filled(figures.size, 1))
  } else {
    divide_by_weight(amount, figures)
  }
}

// Rounds each part down, and then gives a unit each to those that lost most by it.
fn divide_by_weight(amount: Amount, weights: [Amount]) -> List<Amount> {
  proved require weights.sum() >= 1
  claim result.size == weights.size and result.sum() == amount
  claim every at in 0..weights.size { is_near(result[at], amount, weights[at], weights.sum()) }
  claim favors_losers(result, amount, weights)

  whole = weights.sum(weight => i128(weight))
  var parts = List<Amount>(), losses = List<(i128, Size)>()
  for at, weight in weights {
    invariant parts.size == at
    invariant every each in 0..at { is_near(parts[each], amount, weights[each], whole) }
    invariant every loss in losses {
      loss.1 < at and loss.0 < 0 and loss.0 == parts[loss.1] * whole - amount * weights[loss.1]
    }

    invariant every each in 0..at {
      parts[each] * whole == amount * weights[each] or any loss in losses { loss.1 == each }
    }

    invariant losses.all_distinct(loss => loss.1)
    invariant parts.sum() * whole
      <= amount * weights[..at].sum()
      <= (parts.sum() + losses.size) * whole

    exact = i128(amount) * weight
    parts.push(Amount(exact / whole))
    if exact % whole > 0 { losses.push((-(exact % whole), at)) }
  }

  // The greatest loss comes first, and of equal ones the earliest.
  losses.sort()
  prove losses.all_distinct(loss => loss.1)
  spec rounded_down = parts
  left_over = amount - parts.sum()
  for done, (_, at) in losses[..left_over] {
    invariant parts.size == weights.size and parts.sum() == amount - left_over + done
    invariant every each in 0..weights.size { is_near(parts[each], amount, weights[each], whole) }
    invariant every rank in 0..losses.size {
      parts[losses[rank].1] == rounded_down[losses[rank].1] + if rank < done { 1 } else { 0 }
    }

    invariant every each in 0..weights.size {
      parts[each] == rounded_down[each] or any rank in 0..done { losses[rank].1 == each }
    }

    invariant every rank in done..losses.size {
      losses[rank].1 < parts.size
        and parts[losses[rank].1] * whole < amount * weights[losses[rank].1]
    }

    parts[at] += 1
  }

  parts
}

// Whether `part` is less than a unit from the exact part for one of `count` figures, which add up
// to `whole`.
pub spec fn is_fair(part: Int, amount: Int, figure: Int, whole: Int, count: Int) -> Bool {
  if whole == 0 { is_near(part, amount, 1, count) } else { is_near(part, amount, figure, whole) }
}

pub spec fn is_near(part: Int, amount: Int, weight: Int, whole: Int) -> Bool {
  (part - 1) * whole < amount * weight < (part + 1) * whole
}

// Whether each part that was rounded up would have lost more by rounding down than each of the
// others did, or as much if it comes first.
pub spec fn favors_losers(parts: [Amount], amount: Int, weights: [Amount]) -> Bool {
  whole = weights.sum()
  parts.size == weights.size and every up in 0..weights.size {
    every down in 0..weights.size {
      if parts[up] * whole > amount * weights[up]
          and parts[down] * whole <= amount * weights[down] {
        spared = amount * weights[up] - (parts[up] - 1) * whole
        lost = amount * weights[down] - parts[down] * whole
        spared > lost or (spared == lost and up < down)
      }
    }
  }
}
