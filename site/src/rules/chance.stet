// Variety without randomness: the same numbers always give the same choice.

pub fn scramble(seed: Int, salt: Int) -> Int {
  var bits = (u32.wrap(seed) *% 0x9e3779b1) ^ (u32.wrap(salt + 1) *% 0x85ebca6b)
  bits = (bits ^ (bits >> 15)) *% 0x2c1b3c6d
  bits = (bits ^ (bits >> 12)) *% 0x297a2d39
  Int(bits ^ (bits >> 15))
}

pub fn between(low: F64, high: F64, seed: Int, salt: Int) -> F64 {
  low + (high - low) * F64(scramble(seed, salt) % 1000) / 1000.0
}

pub fn one_of<T: Copy>(choices: [T], seed: Int, salt: Int) -> T {
  choices[scramble(seed, salt) % choices.size]
}
