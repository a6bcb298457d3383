import random
import ./limits { largest_size }

fn expect_divisors(moduli: [Size]) {
  divisors = find_divisors(moduli)
  distinct = Set.of(moduli).keys().sorted()
  for modulus in moduli {
    expect divisors[modulus] == distinct.filter(other => other > 0 and modulus % other == 0)
  }
}

test "each modulus has just the others that divide it" (small: List<u8>, large: List<Size>) {
  expect_divisors(small.map(modulus => modulus))
  expect_divisors(large + small.map(modulus => modulus) + [0, largest_size])
}

const some_moduli: List<Size> = [1, 2, 3, 4, 5, 6, 8, 12, 24]

fn random_phase(edit rng: random.Rng) -> Phase {
  modulus = some_moduli[rng.below(some_moduli.size)]
  Phase { modulus, remainder: rng.below(modulus) }
}

test "it finds the head that a search of all the listings does" (seed: u64) {
  var rng = random.new(seed)
  strategy = each(Strategy.all)
  pieces = List.filled_by(40, piece => Head { length: rng.below(4), piece })
  var heads = Heads.new([0] + List.filled_by(39, i => some_moduli[i % some_moduli.size]), strategy)
  for _ in 0..200 {
    head = pieces[rng.below(pieces.size)]
    node = rng.below(2)
    match rng.below(4) {
      0 => heads.unlist(head.piece)
      1 => heads.list(head, Listing { node, phase: random_phase(edit rng) })
      else => {
        phase = if rng.below(8) == 0 {
          Phase.fixed_at(rng.below(50))
        } else {
          random_phase(edit rng)
        }

        suited = pieces.filter(other => {
          other != head and can_start(strategy, heads.listings[other.piece], node, phase)
        })

        expect heads.find(node, phase, head.piece) == suited.min_by(other => -other.length)?.piece
      }
    }
  }
}
