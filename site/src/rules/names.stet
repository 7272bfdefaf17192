// Telling whether two company names are the same, or only look alike.
import text_search
import unicode
import ./slips { is_near, nearness_is_mutual }

// Words that say nothing about which company is meant.
const filler: List<Text> = [
  "ab", "ag", "and", "bv", "co", "company", "corp", "corporation", "gmbh", "inc", "incorporated",
  "limited", "llc", "llp", "lp", "ltd", "nv", "oy", "plc", "pte", "pty", "sa", "sarl", "spa", "the",
]

// These say nothing either, but are likelier to be a name's own, as in London Zoo.
const rarer_forms: List<Text> = [
  "aps", "as", "asa", "berhad", "bhd", "bvba", "cic", "cie", "cv", "dac", "de", "doo", "eurl",
  "fzco", "fze", "gk", "jsc", "kft", "kg", "kgaa", "kk", "lda", "lllp", "ltda", "ltee", "mbh",
  "ohg", "oyj", "pc", "pjsc", "pllc", "private", "proprietary", "publ", "public", "pvt", "sab",
  "sas", "sasu", "sau", "sca", "scs", "scsp", "sdn", "se", "sl", "slu", "snc", "sp", "sprl", "srl",
  "sro", "ug", "ulc", "unlimited", "zoo", "zrt",
]

// A name that begins with one of these keeps it, as Public Storage does.
const ordinary: List<Text> = ["de", "private", "proprietary", "public", "unlimited", "zoo"]

// Words that people swap for each other, or leave out, when they name a parent company.
const vague: List<Text> = ["group", "holding", "holdings", "international", "partners"]

// A name that's been taken apart, so that it can be compared with many others. Its spelling doesn't
// say whether a mark parts two words, or whether "Co" is a legal form, so it's read in each way.
pub type Name { identity: Text, readings: List<Reading> }

// `telling` are the words that aren't vague, and `stem` is those run together. If `keeps_form`, a
// legal form is read as a word of a longer name, as in "Co-op Foods".
type Reading {
  words: List<List<Char>>,
  telling: List<List<Char>>,
  stem: List<Char>,
  keeps_form: Bool,
}

table Parting | at_dots: Bool | at_other_marks: Bool {
  all_join    | false         | false
  dots_join   | false         | true
  all_part    | true          | true
}

pub fn Name.new(text: Str) -> Name {
  // The words come from the identity, so that names which are the same also resemble each other.
  identity = identity_of(text)
  var readings = Set<(List<Text>, Bool)>()
  for parting in Parting.all {
    for words in with_initials_joined(plain_words(identity, parting)).flat_map(it => wordings(it)) {
      (forms, own) = leading_forms_and_own(words)

      // One of the forms has to be the name of "AG Ltd", or of "SAS Group".
      is_longer = not own.all(word => vague.has(word))
      for form in forms { readings.add(([form] + own[..], is_longer)) }

      for span in take spans_with_forms(words) { readings.add((span, true)) }

      readings.add((own, false))
    }
  }

  // Each initial, and each of the rarer forms, may also be a word of the name.
  for words in wordings(plain_words(identity, :dots_join)) {
    readings.add((without(words, filler), false))
  }

  Name {
    identity,
    readings: readings.keys().map(((words, keeps_form)) => Reading(words, keeps_form)),
  }
}

fn Reading.new(words: [Text], keeps_form: Bool) -> Reading {
  telling = without(words, vague)
  Reading {
    words: words.map(word => letters(word)),
    telling: telling.map(word => letters(word)),
    stem: letters(telling.join("")),
    keeps_form,
  }
}

pub spec fn Name.is_written(self, text: Str) -> Bool {
  opaque

  text.size <= Size.max_items() and Name(text) returns _ and Name(text) == self
}

// Only case and spacing are ignored. "Acme Ltd" and "Acme Inc" may well be two companies.
pub fn identity_of(text: Str) -> Text { unicode.name_key(tidy(text)) }

pub fn tidy(text: Str) -> Text { unicode.trim(text).words().list().join(" ") }

pub fn Name.is_same(self, other: Name) -> Bool { @identity == other.identity }

pub fn Name.resembles(self, other: Name) -> Bool {
  @readings.any(ours => other.readings.any(theirs => ours.resembles(theirs)))
}

// So it doesn't matter which of two companies was entered first.
pub proof fn resemblance_is_mutual(a: Name, b: Name) {
  claim a.resembles(b) == b.resembles(a)

  prove every ours in a.readings {
    every theirs in b.readings { ours.resembles(theirs) == theirs.resembles(ours) }
  } by {
    nearness_is_mutual(ours.stem, theirs.stem)
  }
}

// One is a slip away from the other, or has all of its telling words.
fn Reading.resembles(self, other: Reading) -> Bool {
  // A form in both would only buy another slip, as between "SA Elm" and "SA Elk".
  if @keeps_form and other.keeps_form { return @stem == other.stem }
  is_near(@stem, other.stem) or @is_within(other) or other.is_within(self)
}

fn Reading.is_within(self, other: Reading) -> Bool {
  not @telling.is_empty() and @telling.all(word => other.words.any(theirs => is_near(word, theirs)))
}

// A space always parts two words, and an apostrophe never does.
fn plain_words(text: Str, parting: Parting) -> List<Text> {
  var plain = ""
  for letter in text_search.fold(text).chars {
    match letter {
      'a'..='z' | '0'..='9' => plain.push_char(letter)
      '\'' | '’' => {}
      '.' => if parting.at_dots { plain.push(' ') }
      '\u{0}'..='\u{bf}' | '\u{2000}'..='\u{206f}' => if parting.at_other_marks
          or letter.is_space() {
        plain.push(' ')
      }
      else => plain.push_char(letter)
    }
  }

  plain.words().list().map(word => "{word}")
}

// So "S. A." is "sa". Nothing shows where the legal form begins in "K. L. M. N. V.", so a run of
// initials is also read without any at its ends. Two runs at once cover both ends of a name.
fn with_initials_joined(words: [Text]) -> List<List<Text>> {
  var runs = List<List<Text>>()
  for at, word in words {
    if at == 0 or word.char_count() > 1 or words[at - 1].char_count() > 1 { runs.push([]) }
    runs[runs.size - 1].push(word)
  }

  joined = runs.map(run => run.join(""))
  var trimmed_once = List<List<Text>>(), trimmed_twice = List<List<Text>>()
  for at, run in runs {
    cores = cores_of(run)
    trimmed_twice += trimmed_once.flat_map(
      earlier => cores.map(core => with_word(earlier, at, core))
    )
    trimmed_once += cores.map(core => with_word(joined, at, core))
  }

  ([joined] + trimmed_once + trimmed_twice).map(
    wording => wording.filter(word => not word.is_empty())
  )
}

fn with_word(take words: List<Text>, at: Int, word: Str) -> List<Text> {
  words[at] = word
  words
}

// What may be left of a run of initials once legal forms are taken off its ends.
fn cores_of(run: [Text]) -> List<Text> {
  var starts: List<Int> = [0], ends: List<Int> = [run.size]
  for at in 1..run.size {
    if starts.any(start => is_legal_form(run[start..at].join(""))) { starts.push(at) }
    back = run.size - at
    if ends.any(end => is_legal_form(run[back..end].join(""))) { ends.push(back) }
  }

  cores =
    starts.flat_map(start => ends.filter(end => start <= end).map(end => run[start..end].join("")))
  Set.of(cores).keys().filter(core => core != run.join(""))
}

// The words as they are, and with any final "ies" read as "y".
fn wordings(words: [Text]) -> List<List<Text>> {
  var found: List<List<Text>> = [words]

  // Without its vague first word, "International AB Foods" begins with a word of its own. All that
  // would be left of "Partners Group AG" is a legal form.
  (_, own) = leading_forms_and_own(words)
  if own.first() is some(first) and vague.has(first) and not own.all(word => vague.has(word)) {
    found.push(without(words, vague))
  }

  found + found.map(wording => wording.map(word => singular(word)))
}

fn singular(word: Str) -> Text {
  if word.strip_suffix("ies") is some(start) { "{start}y" } else { word }
}

fn is_legal_form(word: Str) -> Bool { filler.has(word) or rarer_forms.has(word) }

// The legal forms that a name begins with, and the words that are its own.
fn leading_forms_and_own(words: [Text]) -> (List<Text>, List<Text>) {
  named = without(words, ["the"])
  own = named.filter(word => not is_legal_form(word))
  forms = named[..named.find_where(word => not is_legal_form(word)) else named.size]
  if forms is [word] and ordinary.has(word) { ([], [word] + own) } else { (forms, own) }
}

// The words with only some of the legal forms at their ends, since the rest may be the name's own,
// as in "Tel-Co.,Ltd.".
fn spans_with_forms(words: [Text]) -> List<List<Text>> {
  first_own = words.find_where(word => not is_legal_form(word)) else words.size
  after_own = (words.find_last_where(word => not is_legal_form(word)) else -1) + 1
  var found = List<List<Text>>()
  for start in 0..=first_own {
    for end in max(after_own, start + 1)..=words.size {
      if end - start < words.size and words[start..end].any(word => is_legal_form(word)) {
        found.push(words[start..end])
      }
    }
  }

  found
}

// A name that has no other words keeps them all.
fn without(words: [Text], dropped: [Text]) -> List<Text> {
  kept = words.filter(word => not dropped.has(word))
  if kept.is_empty() { words } else { kept }
}

fn letters(text: Str) -> List<Char> { text.chars.list() }
