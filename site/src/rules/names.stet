// Telling whether two company names are the same, or only look alike. wordings.stet has the ways to
// read one name, and this file compares them.
import unicode
import ./slips { is_near, nearness_is_mutual }
import ./wordings { Basis, Wording, without_vague_words, wordings_of }

// A name that's been taken apart, so that it can be compared with many others.
pub type Name { identity: Text, readings: List<Reading> }

// One wording, as letters. `telling` are the words that aren't vague, and `stem` is those run
// together.
type Reading { words: List<List<Char>>, telling: List<List<Char>>, stem: List<Char>, basis: Basis }

pub fn Name.new(text: Str) -> Name {
  // The words come from the identity, so that names which are the same also resemble each other.
  identity = identity_of(text)
  Name { identity, readings: wordings_of(identity).map(wording => Reading(wording)) }
}

fn Reading.new(wording: Wording) -> Reading {
  telling = without_vague_words(wording.words)
  Reading {
    words: wording.words.map(word => letters(word)),
    telling: telling.map(word => letters(word)),
    stem: letters(telling.join("")),
    basis: wording.basis,
  }
}

pub spec fn Name.is_written(self, text: Str) -> Bool {
  opaque

  text.size <= Size.max_items() and Name(text) returns _ and Name(text) == self
}

// Only case and spacing are ignored. "Acme Ltd" and "Acme Inc" may well be two companies.
pub fn identity_of(text: Str) -> Text { unicode.name_key(tidy(text)) }

pub fn tidy(text: Str) -> Text { unicode.trim(text).words().list().join(" ") }

pub fn Name.is_same(self, other: Name) -> Bool { @identity == other.identity }

pub fn Name.resembles(self, other: Name) -> Bool {
  @readings.any(ours => other.readings.any(theirs => ours.resembles(theirs)))
}

// So it doesn't matter which of two companies was entered first.
pub proof fn resemblance_is_mutual(a: Name, b: Name) {
  claim a.resembles(b) == b.resembles(a)

  prove every ours in a.readings {
    every theirs in b.readings { ours.resembles(theirs) == theirs.resembles(ours) }
  } by {
    nearness_is_mutual(ours.stem, theirs.stem)
  }
}

// One is a slip away from the other, or has all of its telling words.
fn Reading.resembles(self, other: Reading) -> Bool {
  // A form in both would only buy another slip, as between "SA Elm" and "SA Elk".
  if @basis == :with_form and other.basis == :with_form { return @stem == other.stem }
  is_near(@stem, other.stem) or @is_within(other) or other.is_within(self)
}

fn Reading.is_within(self, other: Reading) -> Bool {
  not @telling.is_empty() and @telling.all(word => other.words.any(theirs => is_near(word, theirs)))
}

fn letters(text: Str) -> List<Char> { text.chars.list() }
