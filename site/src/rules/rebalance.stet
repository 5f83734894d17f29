// Moves one weight, and shares what's left among the others so that the four still add up to 100.
must only panic explicitly

import ./record { Part }
import ./scheme { Percent, Weights }

// The parts in `held` stay where they are, and the rest keep their proportions as nearly as whole
// numbers allow. The weight stops short of `wanted` if the others have no more to give.
pub fn move(weights: Weights, part: Part, wanted: Percent, held: [Part]) -> Weights {
  claim every other: Part {
    if other != part and held.has(other) { result.of(other) == weights.of(other) }
  }

  spec can_move = any other: Part { other != part and not held.has(other) }
  spec is_exhausted = every other: Part {
    other == part or held.has(other) or result.of(other) == 0
  }

  claim if can_move {
    result.of(part) == wanted or (result.of(part) < wanted and is_exhausted)
  }

  free = Part.all.filter(other => other != part and not held.has(other))
  if free.is_empty() { return weights }

  var old_left = free.sum(other => weights.of(other))
  room = weights.of(part) + old_left
  var shares = [weights.coding, weights.debugging, weights.design, weights.communication]
  shares[Int(part)] = min(wanted, room)

  var left = room - min(wanted, room)
  for index, other in free {
    invariant shares[Int(part)] == min(wanted, room)
    invariant if wanted >= room {
      left == 0 and free[..index].all(done => shares[Int(done)] == 0)
    }

    // The parts still to come have their old weights, and the last of them takes all that's left.
    invariant every later in free[index..] { shares[Int(later)] == weights.of(later) }
    invariant old_left == free[index..].sum(later => weights.of(later))
    invariant shares[0] + shares[1] + shares[2] + shares[3] - old_left + left == 100
    invariant 0 <= left <= 100 and (index < free.size or left == 0)

    share = if old_left == 0 {
      left / (free.size - index)
    } else {
      (2 * left * weights.of(other) + old_left) / (2 * old_left)
    }

    shares[Int(other)] = share
    left -= share
    old_left -= weights.of(other)
  }

  Weights { coding: shares[0], debugging: shares[1], design: shares[2], communication: shares[3] }
}
