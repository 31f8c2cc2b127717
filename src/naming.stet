// When two names can't be told apart on a screen.
import unicode

// Two names have the same key if they differ only in their capitals, in their spacing, or in
// characters that aren't drawn. Letters of different alphabets that look alike aren't matched.
pub fn key(name: Str) -> Text {
  var drawn = ""
  for c in name.chars {
    if not unicode.is_default_ignorable(c) {
      drawn.push_char(if c.is_space() { ' ' } else { c })
    }
  }

  unicode.name_key(drawn.words().list().join(" "))
}

test key {
  "Ann Lee"                => "ann lee"
  " ANN \t lee\n"          => "ann lee"
  "Ann\u{a0}Lee"           => "ann lee"
  "A\u{200b}nn \u{ad} Lee" => "ann lee"
  "Zoe\u{308}"             => "zoë"
  "AnnLee"                 => "annlee"
  "\u{a0}\u{200b}"         => ""
}
