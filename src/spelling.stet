// Comparing names as their readers would.
import unicode

// Ignores capitals, characters that aren't drawn, and how the gaps between words were typed.
pub fn reads_the_same(name: Str, other: Str) -> Bool { as_read(name) == as_read(other) }

pub fn as_read(name: Str) -> Text {
  var drawn = ""
  for char in name.chars {
    if unicode.is_default_ignorable(char) { continue }
    drawn.push_char(if char.is_space() { ' ' } else { char })
  }

  unicode.name_key(drawn.words().list().join(" "))
}

expect not reads_the_same("RC1 1", "RC11") and not reads_the_same("Résumé", "Resume")
