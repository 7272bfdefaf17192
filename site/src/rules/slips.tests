import random
import ./names { Name }

// The fewest slips between two words, by the usual table. No letter is in two slips.
fn fewest_slips(a: [Char], b: [Char]) -> Int {
  var slips = List.filled_by(a.size + 1, i => List.filled_by(b.size + 1, j => i + j))
  for i in 1..=a.size {
    for j in 1..=b.size {
      changed = slips[i - 1][j - 1] + if a[i - 1] == b[j - 1] { 0 } else { 1 }
      slips[i][j] = min(changed, min(slips[i - 1][j], slips[i][j - 1]) + 1)
      if i > 1 and j > 1 and a[i - 1] == b[j - 2] and a[i - 2] == b[j - 1] {
        slips[i][j] = min(slips[i][j], slips[i - 2][j - 2] + 1)
      }
    }
  }

  slips[a.size][b.size]
}

test "a word may have one slip from four letters on, and two from ten" (seed: u64) {
  var rng = random.new(seed)
  size = rng.between(3, 11)
  a = List.filled_by(size, _ => if rng.chance(0.7) { "x" } else { "z" }).join("")
  b = List.filled_by(size - rng.below(3), _ => if rng.chance(0.7) { "x" } else { "z" }).join("")
  allowed = if size >= 10 { 2 } else if size >= 4 { 1 } else { 0 }
  expect Name(a).resembles(Name(b)) == (fewest_slips(a.chars.list(), b.chars.list()) <= allowed)
}
