// The lists of words that one name may stand for. Its spelling doesn't say whether a mark parts two
// words, or whether "Co" is a legal form, so it's read in each way. Another way can only make it
// like more names.
import text_search
import ./legal_forms { Parts, is_legal_form, legal_forms, without }

// `with_form` says that a legal form is among the words, as the "Co" is in "Co-op Foods", though
// the name is also read without it.
pub type Basis = own_words | with_form
pub data Wording { words: List<Text>, basis: Basis }

// Each step is one of README.md's rules for similar names, in the same order.
pub fn wordings_of(name: Str) -> List<Wording> {
  found = Parting.all
    .map(parting => split(name, parting))
    .flat_map(words => with_initials_joined(words))
    .flat_map(words => with_vague_words_and_plurals(words))
    .flat_map(words => with_legal_forms(words))

  Set.of(found + nearly_as_written(name)).keys()
}

// Punctuation

table Parting | at_dots: Bool | at_other_marks: Bool {
  all_join    | false         | false
  dots_join   | false         | true
  all_part    | true          | true
}

// A space always parts two words, and an apostrophe never does.
fn split(text: Str, parting: Parting) -> List<Text> {
  var plain = ""
  for letter in text_search.fold(text).chars {
    match letter {
      'a'..='z' | '0'..='9' => plain.push_char(letter)
      '\'' | '’' => {}
      '.' => if parting.at_dots { plain.push(' ') }
      '\u{0}'..='\u{bf}' | '\u{2000}'..='\u{206f}' => if parting.at_other_marks
          or letter.is_space() {
        plain.push(' ')
      }
      else => plain.push_char(letter)
    }
  }

  plain.words().list().map(word => "{word}")
}

// Initials

// So "S. A." is "sa". Nothing shows where the legal form begins in "K. L. M. N. V.", so a run of
// initials is also read without any at its ends. Two runs at once cover both ends of a name.
fn with_initials_joined(words: [Text]) -> List<List<Text>> {
  var runs = List<List<Text>>()
  for at, word in words {
    if at == 0 or word.char_count() > 1 or words[at - 1].char_count() > 1 { runs.push([]) }
    runs[runs.size - 1].push(word)
  }

  joined = runs.map(run => run.join(""))
  var trimmed_once = List<List<Text>>(), trimmed_twice = List<List<Text>>()
  for at, run in runs {
    cores = cores_of(run)
    trimmed_twice += trimmed_once.flat_map(
      earlier => cores.map(core => with_word(earlier, at, core))
    )
    trimmed_once += cores.map(core => with_word(joined, at, core))
  }

  ([joined] + trimmed_once + trimmed_twice).map(
    wording => wording.filter(word => not word.is_empty())
  )
}

fn with_word(take words: List<Text>, at: Int, word: Str) -> List<Text> {
  words[at] = word
  words
}

// What may be left of a run of initials once legal forms are taken off its ends.
fn cores_of(run: [Text]) -> List<Text> {
  var starts: List<Int> = [0], ends: List<Int> = [run.size]
  for at in 1..run.size {
    if starts.any(start => is_legal_form(run[start..at].join(""))) { starts.push(at) }
    back = run.size - at
    if ends.any(end => is_legal_form(run[back..end].join(""))) { ends.push(back) }
  }

  cores =
    starts.flat_map(start => ends.filter(end => start <= end).map(end => run[start..end].join("")))
  Set.of(cores).keys().filter(core => core != run.join(""))
}

// Vague words and plurals

// Words that people swap for each other, or leave out, when they name a parent company.
const vague_words: List<Text> = ["group", "holding", "holdings", "international", "partners"]

pub fn without_vague_words(words: [Text]) -> List<Text> {
  without(words, word => vague_words.has(word))
}

fn has_telling_word(words: [Text]) -> Bool { words.any(word => not vague_words.has(word)) }

// The words as they are, and with any final "ies" read as "y".
//
// Vague words are left out as names are compared, which is too late for one that hides a leading
// legal form. So "International AB Foods" is also read as "AB Foods" here. "Partners Group AG"
// isn't, since all that would be left is a legal form.
fn with_vague_words_and_plurals(words: [Text]) -> List<List<Text>> {
  var found: List<List<Text>> = [words]
  own = Parts(words).own
  if own.first() is some(first) and vague_words.has(first) and has_telling_word(own) {
    found.push(without_vague_words(words))
  }

  found + found.map(wording => wording.map(word => singular(word)))
}

fn singular(word: Str) -> Text {
  if word.strip_suffix("ies") is some(start) { "{start}y" } else { word }
}

// Legal forms

// The words without their legal forms, and with each that may be the name's own.
fn with_legal_forms(words: [Text]) -> List<Wording> {
  parts = Parts(words)
  with_a_leading_form(parts)
    + with_some_outer_forms(words)
    + [Wording { words: parts.own, basis: :own_words }]
}

// So "Co-op Foods Ltd" is also "Co op Foods".
fn with_a_leading_form(parts: Parts) -> List<Wording> {
  // With nothing else to go by, the form is the name itself, as in "AG Ltd" or "SAS Group".
  basis: Basis = if has_telling_word(parts.own) { :with_form } else { :own_words }
  parts.leading.map(form => Wording { words: [form] + parts.own, basis })
}

// So "Tel-Co.,Ltd." is also "Tel Co". Each of these drops some forms from the ends, and keeps some.
fn with_some_outer_forms(words: [Text]) -> List<Wording> {
  first_own = words.find_where(word => not is_legal_form(word)) else words.size
  after_own = (words.find_last_where(word => not is_legal_form(word)) else -1) + 1
  var found = List<Wording>()
  for start in 0..=first_own {
    for end in max(after_own, start + 1)..=words.size {
      if end - start < words.size and words[start..end].any(word => is_legal_form(word)) {
        found.push(Wording { words: words[start..end], basis: :with_form })
      }
    }
  }

  found
}

// Each initial may be a word of the name, and so may any form but a common one, as in "London Zoo
// Ltd". So this joins no spaced initials, and drops only the common forms.
fn nearly_as_written(name: Str) -> List<Wording> {
  with_vague_words_and_plurals(split(name, :dots_join)).map(words => Wording {
    words: without(words, word => legal_forms.get(word) == :common),
    basis: :own_words,
  })
}
