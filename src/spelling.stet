// Comparing names as their readers would.
import calls
import unicode

// Ignores capitals, characters that aren't drawn, and how the gaps between words were typed.
pub fn reads_the_same(name: Str, other: Str) -> Bool { Reading(name).could_be(Reading(other)) }

expect not reads_the_same("RC1 1", "RC11") and not reads_the_same("Résumé", "Resume")

// Whether a rename only changes capitals or plain spaces, and so can't make a new namesake. That
// the two read the same isn't enough, since an odd name can read as two that differ.
pub fn is_respelling(name: Str, previous: Str) -> Bool {
  name == previous or (is_plain(name) and is_plain(previous) and reads_the_same(name, previous))
}

fn is_plain(name: Str) -> Bool { name.chars.all(char => look_of(char) is :ink | :gap) }

// This isn't a `where` on the names' types, since names that earlier builds took still have to
// load.
pub fn check_new_name(name: Str) {
  if Reading(name).letters.is_empty() { fail calls.invalid("That name would look blank.") }
  if name.chars.any(sets_direction) {
    fail calls.invalid(
      "That name has a hidden character that overrides the direction of writing. Type it afresh."
    )
  }
}

// Also fails with `refusal` of the first name in `taken` that reads the same.
pub fn check_unique_name(name: Str, taken: [Str], refusal: fn(Str) -> calls.CallError) {
  check_new_name(name)
  if taken.first_where(it => reads_the_same(it, name)) is some(twin) { fail refusal(twin) }
}

pub type Reading { words: Text, letters: Text, has_unsure_gaps: Bool, has_unsure_order: Bool }

pub fn Reading.new(name: Str) -> Reading {
  var drawn = "", has_unsure_gaps = false
  for char in name.chars {
    match look_of(char) {
      :ink => drawn.push_char(char)
      :gap => drawn.push(' ')
      :gap_or_nothing => has_unsure_gaps = true
      :nothing => {}
    }
  }

  words = drawn.words().list()
  Reading {
    words: unicode.name_key(words.join(" ")),
    letters: unicode.name_key(words.join("")),
    has_unsure_gaps,
    has_unsure_order: name.chars.any(steers_direction) and name.chars.any(is_right_to_left),
  }
}

// What either name leaves in doubt isn't counted as a difference.
pub fn Reading.could_be(self, other: Reading) -> Bool {
  if @letters.size != other.letters.size { return false }
  if @has_unsure_order or other.has_unsure_order {
    return @letters.chars.list().sorted() == other.letters.chars.list().sorted()
  }

  if @has_unsure_gaps or other.has_unsure_gaps {
    @letters == other.letters
  } else {
    @words == other.words
  }
}

// Some characters are a blank in one font and nothing in another, or too thin to notice.
type Look = ink | gap | gap_or_nothing | nothing

fn look_of(char: Char) -> Look {
  match Int(char) {
    0x9 | 0xA | 0xD => :gap
    0x2006 | 0x2009 | 0x200A | 0x202F | 0x205F => :gap_or_nothing  // thin spaces
    0x115F | 0x1160 | 0x3164 | 0xFFA0 => :gap_or_nothing  // Hangul's fillers
    0x2800 | 0x1D159 => :gap_or_nothing  // Braille's blank, and music's
    0x13440..=0x13442 | 0x16FE4 => :gap_or_nothing  // Egyptian's and Khitan's layout signs
    0x180F | 0x1BCA0..=0x1BCA3 => :gap_or_nothing  // ignorable, but Chromium leaves room
    0xFFFC => :nothing  // the stand-in for an object
    else => match unicode.category(char) {
      :control | :line_separator | :paragraph_separator | :unassigned => :gap_or_nothing
      :space_separator => :gap
      :format => :nothing
      else => if unicode.is_default_ignorable(char) { :nothing } else { :ink }
    }
  }
}

// An override, an embedding or an isolate. One that's left open even turns the words after a name.
fn sets_direction(char: Char) -> Bool { Int(char) is 0x202A..=0x202E | 0x2066..=0x2069 }

// A mere mark of direction is common in Hebrew and Arabic, but it too can reorder what's beside it.
fn steers_direction(char: Char) -> Bool {
  sets_direction(char) or Int(char) is 0x61C | 0x200E | 0x200F
}

// These are the controls for that direction, and the blocks that Unicode keeps for its scripts.
fn is_right_to_left(char: Char) -> Bool {
  Int(char) is 0x200F | 0x202B | 0x202E | 0x2067
    or Int(char) is 0x590..=0x8FF | 0xFB1D..=0xFDFF | 0xFE70..=0xFEFC | 0x10800..=0x10FFF
      | 0x1E800..=0x1EFFF
}
