import random { Rng }
import ./legal_forms { legal_forms }

test "only case and spacing leave a name the same" {
  expect Name("  pellam   SPRINKLERS ltd ").is_same(Name("Pellam Sprinklers Ltd"))
  expect not Name(
    each("Pellam Sprinklers Limited", "Pellam Sprinklers Inc", "Péllam Sprinklers Ltd")
  ).is_same(Name("Pellam Sprinklers Ltd"))
}

test "a name resembles the ways in which people get it wrong" {
  typed = each(
    "Pellam Sprinklers, Inc.",
    "Pelam Sprinklers",
    "Pellam Spirnklers",
    "Pellam",
    "Sprinklers Pellam",
    "PellamSprinklers",
    "Péllam–Sprinklers S.A.",
    "The Pellam Sprinkler Group",
    "Pellam Sprinklers (Europe) Ltd",
  )
  expect Name(typed).resembles(Name("Pellam Sprinklers Ltd"))
}

fn one_of(edit rng: Rng, choices: [Str]) -> Text { choices[rng.below(choices.size)] }

// These are as registries write them, and aren't taken from the code's own lists.
const legal_endings: List<Str> = [
  "", " Ltd", " Limited", ", Inc.", ",Inc", " L.L.C.", " plc", " Public Limited Company", " & Co.",
  " Co.,Ltd.", " Co.Ltd.", " Pty Ltd", " Pvt. Ltd.", " Private Limited", " Sdn. Bhd.", " GmbH",
  " GmbH & Co. KG", " KGaA", " AG", " SE", " S.A.", " S. A.", " SAS", " S.à r.l.", " S.r.l.",
  " S.p.A.", " S.L.", " Ltda.", " S.A. de C.V.", " N. V.", " B.V.", " A/S", " ApS", " ASA", " AB",
  " AB (publ)", " Oyj", " sp. z o.o.", " s.r.o.", " Kft.", " K.K.", " ULC", " DAC", " PJSC",
]

fn written(edit rng: Rng, words: [Text], marks: [Str]) -> Name {
  start = one_of(edit rng, ["", "", "The "])
  Name(start + words.join(one_of(edit rng, marks)) + one_of(edit rng, legal_endings))
}

// A name may begin with a word that's also a legal form.
fn own_words(edit rng: Rng) -> List<Text> {
  first = one_of(edit rng, ["Ag", "Co", "Spa", "Se", "Public", "Lux", "Corvane"])
  [first] + List.filled_by(rng.below(3), _ => one_of(edit rng, ["Op", "Tec", "Foods", "24"]))
}

test "the same words resemble each other, with any punctuation and any legal form" (seed: u64) {
  var rng = random.new(seed)
  words = own_words(edit rng)
  marks: List<Str> = [" ", "", "-", ".", ". ", "/", ", ", " & ", " – "]
  expect written(edit rng, words, marks).resembles(written(edit rng, words, marks))
}

test "a name resembles one that has another word, with any legal form" (seed: u64) {
  var rng = random.new(seed)
  words = own_words(edit rng)
  longer = written(edit rng, words + ["Europe"], [" ", "-", ".", ", "])
  expect written(edit rng, words, [" ", "-", ".", ", "]).resembles(longer)
}

test "no legal form makes two names alike" (seed: u64) {
  var rng = random.new(seed)
  expect not written(edit rng, ["Corvane"], [""]).resembles(written(edit rng, ["Pellam"], [""]))
}

// README.md says that these may be a name's own first word.
const ordinary_words: List<Text> = ["de", "private", "proprietary", "public", "unlimited", "zoo"]

fn spelled(edit rng: Rng, word: Str) -> Text {
  mark = one_of(edit rng, ["", "", ".", ". ", " ", "/"])
  word.chars.list().map(letter => "{letter}").join(mark) + one_of(edit rng, ["", "."])
}

// It's any of the listed ones, or several as a registry writes them.
fn any_legal_form(edit rng: Rng) -> Text {
  if rng.chance(0.3) { return one_of(edit rng, legal_endings) }
  listed = legal_forms.keys().filter(word => not ordinary_words.has(word))
  spelled(edit rng, listed[rng.below(listed.size)])
}

// Some of these begin or end with the letters of a legal form, and some are one.
fn any_own_name(edit rng: Rng) -> List<Text> {
  words: List<Str> = ["KLM", "ABC", "USA", "SAS", "3M", "Elm", "Alder", "Corvane"]
  List.filled_by(1 + rng.below(2), _ => one_of(edit rng, words))
}

fn with_any_marks_and_forms(edit rng: Rng, take words: List<Text>) -> Text {
  at = rng.below(words.size)
  if words[at].size <= 3 { words[at] = spelled(edit rng, words[at]) }
  if rng.chance(0.6) { words.insert(0, any_legal_form(edit rng)) }
  if rng.chance(0.6) { words.push(any_legal_form(edit rng)) }
  words.join(" ")
}

fn are_alike(a: Str, b: Str) -> Bool { Name(a).resembles(Name(b)) }

test "names that differ only in punctuation and legal forms, at either end, are alike" (seed: u64) {
  var rng = random.new(seed)
  words = any_own_name(edit rng)
  names = List.filled_by(6, _ => with_any_marks_and_forms(edit rng, words))
  expect names.flat_map(a => names.map(b => (a, b))).filter(((a, b)) => not are_alike(a, b)) == []
}

// No space shows where the name's own words end, and some of those are legal forms too.
fn run_into_forms(edit rng: Rng, words: [Str]) -> Text {
  marks: List<Str> = ["-", ".", ",", ".,", "/"]
  var text = one_of(edit rng, ["", "", "SAS", "S.A."])
  for at, word in words {
    text.add(if at > 0 and rng.chance(0.4) { word } else { one_of(edit rng, marks) + word })
  }

  text + one_of(edit rng, marks) + one_of(edit rng, ["", "Ltd.", "Pty.Ltd", "N.V."])
}

test "so are names that only punctuation parts from their legal forms" (seed: u64) {
  var rng = random.new(seed)
  words = rng.sample(["Tel", "Co", "And", "Spa", "Oak"], 1 + rng.below(3))
  names = List.filled_by(4, _ => run_into_forms(edit rng, words))
  expect names.flat_map(a => names.map(b => (a, b))).filter(((a, b)) => not are_alike(a, b)) == []
}

expect are_alike("Tel-Co.,Ltd.", "Telco Ltd")

test "two names are as alike with a legal form first as with it last" (seed: u64) {
  var rng = random.new(seed)
  owns: List<Str> = [
    "Oak", "Alder", "Aldar", "Alder Foods", "Birch", "Corvane", "K. L. M.", "KLM", "KLM Cargo",
    "Alder Group", "Alder Dairies", "Alder Dairy Farms",
  ]
  (a, ours) = (one_of(edit rng, owns), any_legal_form(edit rng))
  theirs = if rng.chance(0.5) { ours } else { any_legal_form(edit rng) }
  uneven = owns.filter(
    b => are_alike("{ours} {a}", "{theirs} {b}") != are_alike("{a} {ours}", "{b} {theirs}")
  )
  expect uneven.map(b => "{ours} {a} and {theirs} {b}") == []
}

test "a legal form allows no more slips at the start of two names than at the end" {
  form = each(legal_forms.keys().filter(word => not ordinary_words.has(word)))
  (a, b) = each(("Elm", "Elk"), ("Corvane", "Corvino"))
  expect are_alike("{form} {a}", "{form} {b}") == are_alike("{a} {form}", "{b} {form}")
}

// Spaced letters may all be the name's own, and then these are within a slip or two.
expect are_alike("B.V. Elm", "B. V. K. L. M.") and are_alike("GmbH Corvane", "G m b H Corvino")

test "an ordinary first word stays part of a name, unless it begins a longer legal form" {
  word = each(ordinary_words)
  expect not Name("{word} Storage").resembles(Name("Tidewell Cold Storage Ltd"))
  expect Name("{word} Limited Company Storage").resembles(Name("Tidewell Cold Storage Ltd"))
  expect Name("SAS {word} Storage").resembles(Name("{word} Storage Inc"))
}

test "a legal form beside spaced initials counts in the middle of a name too" {
  expect Name("Air K. L. M. N. V. (Europe)").resembles(Name("Air KLM Europe Ltd"))
  expect Name("N. V. J. Alder & K. S. A.").resembles(Name("J. Alder & K. Ltd"))
}

test "a group resembles its holding company" {
  expect Name("Vesper Group").resembles(Name("Vesper Holdings SA"))
}

test "a name resembles those that it would without its vague words, or with ies as y" {
  (a, b) = each(
    ("Alderwick Group plc", "Alderwick Capital Ltd"),
    ("Juniper Holdings Ltd", "Juniper Foods Ltd"),
    ("Saltmarsh Dairy Ltd", "Saltmarsh Dairies Ltd"),
    ("SaltmarshDairy", "SALTMARSH DAIRIES"),
    ("Saltmarsh Dairies Holding", "Saltmarsh Dairy Farms"),
    ("International AB Foods", "ABFoods Ltd"),
    ("Alder Partner Ltd", "Alder Lane Partners"),
  )
  expect Name(a).resembles(Name(b))
}

test "a vague word anywhere in a name doesn't stop it resembling a longer one" (seed: u64) {
  var rng = random.new(seed)
  var words = own_words(edit rng) + ["Mills"]
  longer = written(edit rng, words + ["Europe"], [" ", "-"])
  vague_word = one_of(edit rng, ["Group", "Holding", "Holdings", "International", "Partners"])
  words.insert(rng.below(words.size + 1), vague_word)
  expect written(edit rng, words, [" ", "-"]).resembles(longer)
}

test "nothing else is left out of a name, or read as its singular" {
  (a, b) = each(
    ("Alderwick Capital Ltd", "Alderwick Logistics Ltd"),
    ("Alder Enterprises", "Alder Foods"),
    ("Alder Group", "Birch Group"),
    ("Partners Group AG", "International Holdings AG"),
    ("Diesel Ltd", "Dyel Ltd"),
  )
  expect not Name(a).resembles(Name(b))
}

test "sharing a trade or a legal form isn't a resemblance" {
  typed = each("Juniper Sprinklers Ltd", "Pellam Valves Ltd", "Ltd", "&", "")
  expect not Name(typed).resembles(Name("Pellam Sprinklers Ltd"))
}

test "initials have to match exactly" {
  expect not Name("ABC Ltd").resembles(Name("ABD Ltd"))
  expect Name("ABC Ltd").resembles(Name("A.B.C. plc"))
}

test "names in other alphabets are compared by their letters" {
  expect Name("Заречмаш").resembles(Name("Заречмаж"))
  expect not Name("Заречмаш").resembles(Name("Лугторг"))
}

test "resemblance goes both ways" (a: Text, b: Text) {
  expect Name(a).resembles(Name(a))
  expect Name(a).resembles(Name(b)) == Name(b).resembles(Name(a))
}

test "names that are the same resemble each other" (text: Text) {
  for other in [unicode.upper(text), unicode.lower(text), identity_of(text)] {
    if Name(text).is_same(Name(other)) { expect Name(text).resembles(Name(other)) }
  }
}

test "a letter resembles itself, whether it's typed as one character or in parts" {
  (whole, parts) = each(
    ("\u{30ac}ス", "\u{30ab}\u{3099}ス"),
    ("\u{d55c}솔", "\u{1112}\u{1161}\u{11ab}솔"),
    ("\u{95b}र", "\u{91c}\u{93c}र"),
  )
  expect Name("{whole} Ltd").resembles(Name("{parts} Inc"))
}

expect Name("\u{feff}").resembles(Name(""))
