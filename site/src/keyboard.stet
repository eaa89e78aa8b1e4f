// Lets the shortcuts work on a keyboard that has no Latin letters.
import browser

// Marks count, since Thai and Hindi keyboards have vowels and tones on keys of their own.
const other_letter = `^(?![\p{sc=Latin}\p{sc=Common}\p{sc=Inherited}])[\p{L}\p{M}]`

// A key that types a letter that isn't Latin stands for the key in its place on a US keyboard.
pub fn latinized(event: KeyEvent) -> KeyEvent {
  if not RegExp(other_letter, "u").test(event.key) { return event }
  KeyEvent { ..event, key: us_key(event) else event.key }
}

// This knows only the places that a shortcut can have, which are the letters' and the ?'s.
fn us_key(event: KeyEvent) -> Text? {
  if event.code == "Slash" and event.shift { return "?" }
  event.code.strip_prefix("Key")?.lower_ascii()
}
