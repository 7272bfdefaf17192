// Whether two words are only a slip or two apart.

table slips_allowed(length: Int) -> Size {
  0..=3 => 0
  4..=9 => 1
  else  => 2
}

pub fn is_near(a: [Char], b: [Char]) -> Bool {
  is_within_slips(a, b, slips_allowed(max(a.size, b.size)))
}

// A slip is a letter that's added, dropped or changed, or two that are swapped.
fn is_within_slips(a: [Char], b: [Char], slips: Size) -> Bool {
  decreases slips

  if (a.size - b.size).abs() > slips { return false }
  at = first_difference(a, b)
  if at == a.size or at == b.size { return true }
  if slips == 0 { return false }

  is_swap = at + 1 < min(a.size, b.size) and a[at] == b[at + 1] and a[at + 1] == b[at]
  is_within_slips(a[at + 1..], b[at + 1..], slips - 1)
    or is_within_slips(a[at + 1..], b[at..], slips - 1)
    or is_within_slips(a[at..], b[at + 1..], slips - 1)
    or (is_swap and is_within_slips(a[at + 2..], b[at + 2..], slips - 1))
}

fn first_difference(a: [Char], b: [Char]) -> Size {
  claim result <= min(a.size, b.size) and every at in 0..result { a[at] == b[at] }
  claim result == min(a.size, b.size) or a[result] != b[result]

  var at: Size = 0
  while at < a.size and at < b.size and a[at] == b[at] { at += 1 }

  at
}

pub proof fn nearness_is_mutual(a: [Char], b: [Char]) {
  claim is_near(a, b) == is_near(b, a)

  slips_are_mutual(a, b, slips_allowed(max(a.size, b.size)))
}

proof fn slips_are_mutual(a: [Char], b: [Char], slips: Size) {
  decreases slips
  claim is_within_slips(a, b, slips) == is_within_slips(b, a, slips)

  at = first_difference(a, b)
  if slips == 0 or at == a.size or at == b.size { return }
  slips_are_mutual(a[at + 1..], b[at + 1..], slips - 1)
  slips_are_mutual(a[at + 1..], b[at..], slips - 1)
  slips_are_mutual(a[at..], b[at + 1..], slips - 1)
  if at + 1 < min(a.size, b.size) { slips_are_mutual(a[at + 2..], b[at + 2..], slips - 1) }
}
