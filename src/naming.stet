// When two names can't be told apart on a screen, and which characters a name may not have.
import calls
import unicode

// Two names have the same key if they differ only in their capitals, in their spacing, or in
// characters that aren't drawn. Letters of different alphabets that look alike aren't matched.
pub fn key(name: Str) -> Text {
  var drawn = ""
  for c in name.chars {
    if not unicode.is_default_ignorable(c) {
      drawn.push_char(if c.is_space() { ' ' } else { c })
    }
  }

  unicode.name_key(drawn.words().list().join(" "))
}

test key {
  "Ann Lee"                => "ann lee"
  " ANN \t lee\n"          => "ann lee"
  "Ann\u{a0}Lee"           => "ann lee"
  "A\u{200b}nn \u{ad} Lee" => "ann lee"
  "Zoe\u{308}"             => "zoë"
  "AnnLee"                 => "annlee"
  "\u{a0}\u{200b}"         => ""
}

// A kind of character by which a name could be drawn as another, whatever its key.
pub table Flaw | description: Str {
  control      | "a line break, a tab or another control character"
  direction    | "a character that changes the text's direction"
  blank        | "a symbol that's drawn blank"
}

// Refuses a name that has a flaw, unless it's the one that's already saved. Otherwise an issue with
// such a name couldn't be given new advice, nor a person be invited again.
pub fn check(name: Str, saved: Text?) {
  claim succeeds == (saved == name or flaw(name) is none)

  if saved != name and flaw(name) is some(found) {
    fail calls.invalid(
      "A name can't have {found.description}, since it could then be mistaken for another."
    )
  }
}

// Line breaks and tabs at either end are only spacing.
pub fn flaw(name: Str) -> Flaw? {
  for c in unicode.trim(name).chars {
    if flaw_of(c) is some(found) { return found }
  }

  none
}

// Joiners and variation selectors are allowed, since ordinary names need them, and `key` drops
// them.
table flaw_of(c: Char) -> Flaw? {
  '\u{0}'..='\u{1f}' or '\u{7f}'..='\u{9f}' or '\u{2028}' or '\u{2029}' => :control
  '\u{fff9}'..='\u{fffb}' or '\u{13430}'..='\u{1343f}' => :control  // for annotations and hieroglyphs
  '\u{61c}' or '\u{200e}' or '\u{200f}'   => :direction
  '\u{202a}'..='\u{202e}' or '\u{2066}'..='\u{2069}' => :direction
  '\u{2800}' or '\u{fffc}' or '\u{1d159}' => :blank  // in Braille, for an object, and in music
  '\u{115f}' or '\u{1160}' or '\u{3164}' or '\u{ffa0}' => :blank  // Hangul's fillers
  '\u{303f}' or '\u{13441}' or '\u{13442}' or '\u{16fe4}' => :blank  // other scripts' fillers
  else                                    => none
}
