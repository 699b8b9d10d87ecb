// XXH64 only scrambles an input of eight bytes, so its steps can be undone. That's how a mark says
// where it was written, after damage has moved it.
import xxh

const prime_1: u64 = 0x9e37_79b1_85eb_ca87
const prime_2: u64 = 0xc2b2_ae3d_27d4_eb4f
const prime_3: u64 = 0x1656_67b1_9e37_79f9
const prime_4: u64 = 0x85eb_ca77_c2b2_ae63
const prime_5: u64 = 0x27d4_eb2f_1656_67c5

const inverse_1 = inverse(prime_1)
const inverse_2 = inverse(prime_2)
const inverse_3 = inverse(prime_3)

// Multiplying by this undoes multiplying by `odd`. Each round doubles the bits that are right.
fn inverse(odd: u64) -> u64 {
  var guess = odd
  for _ in 0..5 { guess = guess *% (2 -% odd *% guess) }
  guess
}

// The one number whose little-endian bytes have this hash.
pub fn word(hash: u64, seed: u64) -> u64 {
  var state = (hash ^ (hash >> 32)) *% inverse_3
  state = (state ^ (state >> 29) ^ (state >> 58)) *% inverse_2
  state = ((state ^ (state >> 33)) -% prime_4) *% inverse_1
  state = state.rotate_right(27) ^ (seed +% prime_5 +% 8)
  (state *% inverse_1).rotate_right(31) *% inverse_2
}

test "it undoes the hash" (number: u64, seed: u64) {
  expect word(xxh.xxh64(number.le_bytes(), seed), seed) == number
}
