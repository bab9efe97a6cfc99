// Rolls a set of dice over and over, with just the numbers that `Rng.below` would give.
//
// The library's generator is xoshiro256**, and each of its steps waits for the last. Here a batch
// is cut into parts, and a copy of the generator jumps ahead to each, so that they can run side by
// side in a vector.
import random { Rng }

const lanes = 8
const zeros = [u64(0); lanes]

// Each lane gathers this many rolls into a word before storing them.
const word_bytes = 8

// A roll has to fit in a byte.
pub const max_sides = 255

pub type Sides = u32 where 1 <= it <= max_sides

type State = [u64; 4]

// Its coefficients are bits, with the lowest first.
type Polynomial = [u64; 4]

// The generator's characteristic polynomial, without its top term of x^256.
const modulus: Polynomial = [
  0x9d11_6f2b_b0f0_f001, 0x0280_002b_cefd_1a5e, 0x04b4_edcf_2625_9f85, 0x0003_c03c_3f3e_cb19,
]

pub type Dice {
  rng: Rng,
  // The set is repeated here, so that it fills whole words.
  sides: List<Sides>,
  // How many times a batch rolls the set.
  pub readonly sets_per_batch: Size,
  pub readonly batch_size: Size,
  // This takes a state from the start of one lane's part to the start of the next.
  jump: Polynomial,
}

// A batch has at least `min_rolls` rolls.
pub fn Dice.new(rng: Rng, sides: [Sides], min_rolls: Size) -> Dice {
  require sides.size > 0, min_rolls > 0

  sets_per_batch = min_rolls.ceil_div(sides.size).round_up(lanes * word_bytes)
  batch_size = sets_per_batch * sides.size
  jump = power_of_x(batch_size / lanes)
  Dice { rng, sides: sides.repeat(word_bytes), sets_per_batch, batch_size, jump }
}

// Fills `rolls` with the next batch.
pub fn Dice.roll(edit self, edit rolls: [u8]) {
  require rolls.size == @batch_size

  (a, b, c, d) = @rng.stand_in()
  var starts: [State; lanes] = [[a, b, c, d]; lanes]
  for lane in 1..lanes { starts[lane] = jumped(starts[lane - 1], @jump) }

  if roll_side_by_side(starts, @sides, edit rolls) is some(end) {
    @rng =
      Rng.from_stand_in((end[0], end[1], end[2], end[3])) else panic("a state is never all zeros")
  } else {
    for at, edit roll in rolls { roll = u8(@rng.below(@sides[at % @sides.size])) }
  }
}

// Returns the generator's state after the batch, or none if any roll is in doubt.
//
// `below` gives the top 64 bits of a number times the sides, and draws again if the rest is nearly
// zero. This multiplies just the number's top half. That gives the same roll unless the product is
// very near a whole number, as about one in 500 million is for six sides.
simd fn roll_side_by_side(starts: [State; lanes], sides: [Sides], edit rolls: [u8]) -> State? {
  var a = zeros, b = zeros, c = zeros, d = zeros, doubts = zeros
  for k in 0..lanes {
    (a[k], b[k], c[k], d[k]) = (starts[k][0], starts[k][1], starts[k][2], starts[k][3])
  }

  part = rolls.size / lanes
  var next_die: Size = 0
  for at in 0..part by word_bytes {
    var words = zeros
    dice = sides[next_die..next_die + word_bytes]
    for byte in 0..word_bytes {
      n = u64(dice[byte])
      for k in 0..lanes {
        product = (number(b[k]) >> 32) * n
        doubts[k] |= (product -% 1) ^ (product + n)
        words[k] |= (product >> 32) << (8 * byte)
        (a[k], b[k], c[k], d[k]) = stepped(a[k], b[k], c[k], d[k])
      }
    }

    for k in 0..lanes { rolls.store_le64(k * part + at, words[k]) }
    next_die = if next_die + word_bytes == sides.size { 0 } else { next_die + word_bytes }
  }

  if doubts.any(doubt => doubt >> 32 != 0) { return none }
  for k in 1..lanes {
    if starts[k] != [a[k - 1], b[k - 1], c[k - 1], d[k - 1]] {
      panic("a lane jumped to the wrong place")
    }
  }

  [a[lanes - 1], b[lanes - 1], c[lanes - 1], d[lanes - 1]]
}

// The generator's output. It multiplies by 5 and by 9, which a vector does faster with shifts.
inline fn number(b: u64) -> u64 {
  turned = (b +% (b <<% 2)).rotate_left(7)
  turned +% (turned <<% 3)
}

inline fn stepped(a: u64, b: u64, c: u64, d: u64) -> (u64, u64, u64, u64) {
  (a ^ d ^ b, b ^ c ^ a, c ^ a ^ (b <<% 17), (d ^ b).rotate_left(45))
}

// A step is linear, so any number of them add up to a sum of some of the next 256 states. The
// remainder of x to that power says which.
fn power_of_x(steps: Size) -> Polynomial {
  var power: Polynomial = [1, 0, 0, 0]
  for _ in 0..steps {
    overflow = 0 -% (power[3] >> 63)
    for k in reverse 1..4 { power[k] = (power[k] <<% 1) | (power[k - 1] >> 63) }
    power[0] = power[0] <<% 1
    for k in 0..4 { power[k] ^= modulus[k] & overflow }
  }

  power
}

fn jumped(start: State, jump: Polynomial) -> State {
  var sum: State = [0; 4], a = start[0], b = start[1], c = start[2], d = start[3]
  for word in jump {
    for bit in 0..64 {
      chosen = 0 -% ((word >> bit) & 1)
      sum = [
        sum[0] ^ (a & chosen),
        sum[1] ^ (b & chosen),
        sum[2] ^ (c & chosen),
        sum[3] ^ (d & chosen),
      ]
      (a, b, c, d) = stepped(a, b, c, d)
    }
  }

  sum
}
