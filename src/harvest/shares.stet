// Shares the weighed grain among a batch's logs. The arithmetic is exact, since in floats two logs
// that tie would differ in their last digits, and the wrong one could get the kilogram.
import big { Nat }

fn nat(number: Int) -> Nat { Nat.from_u64(u64(number)) }

fn sum_of(numbers: [Nat]) -> Nat {
  var total = Nat.zero()
  for number in numbers { total = total.add(number) }
  total
}

// Each share is rounded down, and the kilograms left over go to those that lost the most, or in a
// tie to the earlier. It's `decimal.split_by_weights`, for weights of any size.
fn split(total_kg: Size, weights: [Nat]) -> List<Int>? {
  whole = sum_of(weights)
  if whole.is_zero() { return none }

  var shares = List<Int>(), lost = List<Nat>()
  for weight in weights {
    due = weight.mul(nat(total_kg)).div_rem(whole) else panic("the whole isn't zero")
    shares.push(Int(due.quotient.to_u64() else panic("no share is over the total")))
    lost.push(due.remainder)
  }

  var by_loss = List.filled_by(weights.size, at => at)
  by_loss.sort_with((a, b) => lost[a].compare(lost[b]) > 0)
  left_kg = total_kg - shares.sum()
  for at in by_loss[..left_kg] { shares[at] += 1 }
  shares
}
