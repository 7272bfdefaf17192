// The legal forms, such as "Ltd" and "SA", which say nothing about which company is meant.

// How likely a form is to be a word of the name itself.
pub type Form =
  | common    // Even the wording that's nearly as written leaves it out.
  | rare      // That wording keeps it, as the "As" in "Good As New Ltd".
  | ordinary  // It's also a name's own word if it comes first, as in Public Storage.

pub const legal_forms = by_word([
  (
    :common,
    [
      "ab", "ag", "and", "bv", "co", "company", "corp", "corporation", "gmbh", "inc",
      "incorporated", "limited", "llc", "llp", "lp", "ltd", "nv", "oy", "plc", "pte", "pty", "sa",
      "sarl", "spa", "the",
    ],
  ),
  (
    :rare,
    [
      "aps", "as", "asa", "berhad", "bhd", "bvba", "cic", "cie", "cv", "dac", "doo", "eurl", "fzco",
      "fze", "gk", "jsc", "kft", "kg", "kgaa", "kk", "lda", "lllp", "ltda", "ltee", "mbh", "ohg",
      "oyj", "pc", "pjsc", "pllc", "publ", "pvt", "sab", "sas", "sasu", "sau", "sca", "scs", "scsp",
      "sdn", "se", "sl", "slu", "snc", "sp", "sprl", "srl", "sro", "ug", "ulc", "zrt",
    ],
  ),
  (:ordinary, ["de", "private", "proprietary", "public", "unlimited", "zoo"]),
])

fn by_word(rows: [(Form, List<Text>)]) -> Map<Text, Form> {
  var forms = Map<Text, Form>()
  for (form, words) in rows {
    for word in words { forms[word] = form }
  }

  forms
}

pub fn is_legal_form(word: Str) -> Bool { legal_forms.has(word) }

// `leading` are the legal forms that a name begins with, and `own` are the words that are its own.
pub data Parts { leading: List<Text>, own: List<Text> }

// A legal form is left out wherever it stands, so it counts the same at either end.
pub fn Parts.new(words: [Text]) -> Parts {
  named = without(words, word => word == "the")
  own = named.filter(word => not is_legal_form(word))
  leading = named[..named.find_where(word => not is_legal_form(word)) else named.size]

  // An ordinary word stays part of a name that begins with it, unless another form follows it.
  if leading is [word] and legal_forms[word] == :ordinary {
    return Parts { leading: [], own: [word] + own }
  }

  Parts { leading, own }
}

// A name that has no other words keeps them all.
pub fn without(words: [Text], is_dropped: fn(Str) -> Bool) -> List<Text> {
  kept = words.filter(word => not is_dropped(word))
  if kept.is_empty() { words } else { kept }
}
