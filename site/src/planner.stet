// Finds the fewest slips that finish a clock, for its par and for hints.
//
// Once the oil has come to rest, a slip of `n` teeth keeps every oily circuit, and oils the one
// that's `n` further on too. So the order of the slips doesn't matter, and none can do better than
// to double the oil.
import ./families { oily_circuits }
import ./game { Clutch }
import ./train { Train }

// The lengths of the slips to make, each after the oil has stopped spreading.
pub fn best_slips(train: Train, clutch: Clutch) -> List<Int> {
  circuits = oily_circuits(train)

  // Longer slips than these only go round the circuits again.
  full_round = clutch.least + circuits.size - 1
  most = min(clutch.most else full_round, full_round)
  for count in 0..circuits.size {
    if search(circuits, clutch.least, most, count) is some(slips) { return slips }
  }

  panic("this clutch can't reach every circuit")
}

fn search(circuits: [Bool], least: Int, most: Int, slips_left: Int) -> List<Int>? {
  oily = circuits.count(is_oily => is_oily)
  if oily == circuits.size { return List<Int>() }
  if oily * 2.pow(slips_left) < circuits.size { return none }

  for slip in least..=most {
    if search(after_slip(circuits, slip), slip, most, slips_left - 1) is some(rest) {
      return [slip] + rest
    }
  }

  none
}

fn after_slip(circuits: [Bool], slip: Int) -> List<Bool> {
  List.filled_by(circuits.size, i => circuits[i] or circuits[(i + slip) % circuits.size])
}
