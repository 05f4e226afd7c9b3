// What a new name for a person or a specimen can't have, since it would show as some other name.
// This isn't a `where` on Name, because names that have these may already be saved.
import calls
import unicode

// A name that's saved already may stay as it is.
pub fn check_new(name: Str, saved: Text?) {
  if saved != name and flaw_in(name) is some(flaw) {
    fail calls.invalid("A name can't have {flaw}. Try typing it afresh.")
  }
}

// Returns the first such thing in it, in the words of a refusal.
pub fn flaw_in(name: Str) -> Str? {
  for letter in name.chars {
    if unicode.category(letter) is :control { return "a control character, such as a tab" }
    if letter == '\u{2800}' { return "the blank Braille cell" }

    // An embedding or an isolate can turn "anoM" into "Mona" just as an override does.
    if letter is '\u{202a}'..='\u{202e}' | '\u{2066}'..='\u{2069}' {
      return "a mark that overrides the text's direction"
    }
  }

  none
}
