// Divides a batch's cycles among its contributors, by the largest remainder method.

pub type Cycles = Int where it >= 0
pub type Weight = Int where it >= 1

// Whether a share is less than one cycle away from `cycles * weight / whole`.
pub spec fn is_proportional(share: Int, cycles: Int, weight: Int, whole: Int) -> Bool {
  -whole < share * whole - cycles * weight < whole
}

// Returns a share for each weight. Each is rounded down, and the cycles that this leaves over go to
// the largest remainders, or in a tie to the earliest.
pub fn split(cycles: Cycles, weights: [Weight]) -> List<Cycles> {
  require not weights.is_empty()

  claim result.size == weights.size
  claim result.sum() == cycles
  claim every i in 0..weights.size {
    is_proportional(result[i], cycles, weights[i], weights.sum())
  }

  var whole = i128(0)
  for weight in weights { whole += weight }

  var shares = List<Cycles>(), remainders = List<i128>(), left_over: Int = cycles
  for done, weight in weights {
    invariant shares.size == done and remainders.size == done
    invariant left_over == cycles - shares.sum()
    invariant shares.sum() * whole + remainders.sum() == cycles * weights[..done].sum()
    invariant every i in 0..done {
      0 <= remainders[i] < whole and shares[i] * whole + remainders[i] == cycles * weights[i]
    }

    exact = i128(cycles) * weight
    share = Int(exact / whole)
    shares.push(share)
    remainders.push(exact % whole)
    left_over -= share
  }

  var rounded_down = List<Size>()
  for at, remainder in remainders {
    invariant every i in rounded_down { i < at and remainders[i] > 0 }
    invariant rounded_down.all_distinct(i => i)

    if remainder > 0 { rounded_down.push(at) }
  }

  rounded_down.sort_by(at => -remainders[at])
  prove every i in rounded_down { i < weights.size and remainders[i] > 0 }
  prove rounded_down.all_distinct(i => i)
  spec floors = shares
  for done, at in rounded_down[..left_over] {
    invariant shares.size == floors.size and shares.sum() == floors.sum() + done
    invariant every i in rounded_down[done..] { shares[i] == floors[i] }
    invariant every i in 0..shares.size {
      shares[i] == floors[i] or (shares[i] == floors[i] + 1 and remainders[i] > 0)
    }

    shares[at] += 1
  }

  shares
}
