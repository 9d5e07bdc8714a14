// The antenna's noise. Each sample is the difference of a `float32_pair` from `random.new(0)`.
//
// That generator, xoshiro256**, is run here in eight lanes, each a frame ahead of the one before.
// Its step is linear in its bits, so a jump of any length is a sum of its next 256 states. The bits
// of a polynomial say which (prng.di.unimi.it).
import random
import ./rows { width }

pub const frame_size = 1920
pub const lanes = 8
const frame_rows = frame_size / width

// The generator's four words, for each lane.
type State = [[u64; lanes]; 4]

pub type Hiss { frame: Size = 0, state: State }

pub fn Hiss.new() -> Hiss { Hiss { state: start } }

const start = first_state()

fn first_state() -> State {
  var rng = random.new(0), state = [[u64(0); lanes]; 4]
  for lane in 0..lanes {
    (state[0][lane], state[1][lane], state[2][lane], state[3][lane]) = rng.stand_in()
    for _ in 0..frame_size { _ = rng.next() }
  }

  state
}

// Gives the noise of a frame for each lane, from `frame` on. That's never before the last call's.
pub simd fn Hiss.fill(edit self, frame: Size, edit samples: [F32]) {
  require frame >= @frame, samples.size == lanes * frame_size

  var state = @state, distance: Int = frame - @frame
  for by_digit in jumps {
    if distance % radix > 0 { state = jumped(state, by_digit[distance % radix]) }
    distance /= radix
  }

  for row in 0..frame_rows {
    // Each row has two steps of all the lanes, until it's dealt out to have 16 steps of one.
    var noise = [[F32(0); width]; lanes]
    for pair in 0..lanes {
      var draws = [[u64(0); lanes]; 2]
      for half in 0..2 {
        for k in 0..lanes {
          fives = (state[1][k] +% (state[1][k] <<% 2)).rotate_left(7)
          draws[half][k] = fives +% (fives <<% 3)
        }

        step(edit state)
      }

      for k in 0..width {
        draw = draws[k / lanes][k % lanes]
        difference = i32.wrap(u32.wrap(draw >> 32) >> 8) -% i32.wrap(u32.wrap(draw) >> 8)
        noise[pair][k] = F32(difference) * (F32(0.01) / F32(1 << 24))
      }
    }

    noise = dealt(dealt(dealt(noise)))
    for lane in 0..lanes {
      rows.store(edit samples, lane * frame_size + row * width, noise[lane])
    }
  }

  self = Hiss { frame: frame + 1, state }
}

inline fn step(edit state: State) {
  var shifted = [u64(0); lanes]
  for k in 0..lanes { shifted[k] = state[1][k] <<% 17 }
  for k in 0..lanes { state[2][k] ^= state[0][k] }
  for k in 0..lanes { state[3][k] ^= state[1][k] }
  for k in 0..lanes { state[1][k] ^= state[2][k] }
  for k in 0..lanes { state[0][k] ^= state[3][k] }
  for k in 0..lanes { state[2][k] ^= shifted[k] }
  for k in 0..lanes { state[3][k] = state[3][k].rotate_left(45) }
}

// Deals the samples into two piles, and puts the second after the first.
inline fn dealt(samples: [rows.Row; lanes]) -> [rows.Row; lanes] {
  var piles = [[F32(0); width]; lanes]
  for row in 0..lanes {
    (first, second) = (samples[row % 4 * 2], samples[row % 4 * 2 + 1])
    for k in 0..width {
      piles[row][k] = if k < 8 { first[k % 8 * 2 + row / 4] } else { second[k % 8 * 2 + row / 4] }
    }
  }

  piles
}

// A polynomial whose coefficients are bits, lowest first. x^n stands for a jump of n steps.
type Polynomial = [u64; 4]

// What's left of x^256 after dividing it by the generator's characteristic polynomial.
const remainder: Polynomial = [
  0x9d11_6f2b_b0f0_f001, 0x0280_002b_cefd_1a5e, 0x04b4_edcf_2625_9f85, 0x0003_c03c_3f3e_cb19,
]

// `jumps[place][digit]` goes `digit * radix^place` frames ahead. They reach past any frame.
const radix = 32
const jumps: List<List<Polynomial>> = all_jumps()

fn all_jumps() -> List<List<Polynomial>> {
  one: Polynomial = [1, 0, 0, 0]
  var unit = one
  for _ in 0..frame_size { unit = times_x(unit) }

  List.filled_by(12, _ => {
    var powers: List<Polynomial> = [one]
    for digit in 0..radix { powers.push(product(powers[digit], unit)) }
    unit = powers[radix]
    powers
  })
}

fn times_x(p: Polynomial) -> Polynomial {
  var shifted = [u64(0); 4]
  for word in 0..4 {
    shifted[word] = (p[word] <<% 1) | if word > 0 { p[word - 1] >> 63 } else { 0 }
    if p[3] >> 63 == 1 { shifted[word] ^= remainder[word] }
  }

  shifted
}

fn product(a: Polynomial, b: Polynomial) -> Polynomial {
  var total = [u64(0); 4], term = b
  for bit in 0..256 {
    if (a[bit / 64] >> (bit % 64)) & 1 == 1 {
      for word in 0..4 { total[word] ^= term[word] }
    }

    term = times_x(term)
  }

  total
}

inline fn jumped(from: State, jump: Polynomial) -> State {
  var total = [[u64(0); lanes]; 4], state = from
  for bit in 0..256 {
    mask = u64(0) -% ((jump[bit / 64] >> (bit % 64)) & 1)
    for word in 0..4 {
      for k in 0..lanes { total[word][k] ^= state[word][k] & mask }
    }

    step(edit state)
  }

  total
}
