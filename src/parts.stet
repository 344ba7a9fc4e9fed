// Divides money or time into whole parts that add up exactly.
import ./units { Amount }

// Divides `amount` in the proportions of `figures`, or equally if they're all zero.
pub fn divide(amount: Amount, figures: [Amount]) -> List<Amount> {
  require figures.size >= 1

  if figures.all(figure => figure == 0) {
    divide_by_weight(amount, List<Amount>.filled(figures.size, 1))
  } else {
    divide_by_weight(amount, figures)
  }
}

// Rounds each part down, and then gives a unit each to those that lost most by it.
fn divide_by_weight(amount: Amount, weights: [Amount]) -> List<Amount> {
  whole = weights.sum(weight => i128(weight))
  var parts = List<Amount>(), losses = List<(i128, Size)>()
  for at, weight in weights {
    exact = i128(amount) * weight
    parts.push(Amount(exact / whole))
    if exact % whole > 0 { losses.push((-(exact % whole), at)) }
  }

  // The greatest loss comes first, and of equal ones the earliest.
  losses.sort()
  for (_, at) in losses[..amount - parts.sum()] { parts[at] += 1 }
  parts
}
