// The rules for the names of people and specimens. They aren't a `where` on Name, because names
// that break them may already be saved.
import calls
import unicode
import ../share/specimen { SpecimenId, no_specimen_name }
import ./state { State }

// ## What counts as the same name
// Two names are the same if they have the same key. A space sets people apart, but not specimens.

// Leaves out what a reader wouldn't go by: case, invisible marks and the amount of space.
fn person_key(name: Str) -> Text {
  var visible = ""
  for letter in name.chars {
    if not unicode.is_default_ignorable(letter) { visible.push_char(letter) }
  }

  unicode.name_key(unicode.words(visible).join(" "))
}

pub fn specimen_key(name: Str) -> Text { person_key(name).replace(" ", "") }

// Whether anyone but `user_id` has the same name.
pub fn is_taken(db: State, user_id: Str, name: Str) -> Bool {
  key = person_key(name)
  db.names.all().to_list().any(((id, other)) => id != user_id and person_key(other) == key)
}

// ## Which names are refused

// Hours are shown and added up by name, so two people with the same one would be taken for one.
pub fn check_for_person(db: State, user_id: Str, name: Str) {
  check_readable(name, person_key(name), saved: db.names.get(user_id))
  if is_taken(db, user_id, name) {
    fail calls.invalid("Someone in the lab already has that name. Add a surname or an initial.")
  }
}

pub fn check_for_specimen(db: State, id: SpecimenId, name: Str) {
  key = specimen_key(name)
  check_readable(name, key, saved: db.specimens.get(id)?.name)
  if key == specimen_key(no_specimen_name) {
    fail calls.invalid("That name is kept for the blocks that are in none.")
  }

  if db.specimens.find(it => it.name, key) is some((other_id, other)) and other_id != id {
    fail calls.invalid("There's already a specimen called {other.name}.")
  }
}

// A name that's saved already may keep its flaw.
fn check_readable(name: Str, key: Str, saved: Text?) {
  if saved != name and flaw_in(name) is some(flaw) {
    fail calls.invalid("A name can't have {flaw}. Try typing it afresh.")
  }

  if key.is_empty() { fail calls.invalid("Enter a name that people can read.") }
}

// Returns the first thing in it that could make it show as some other name, in a refusal's words.
pub fn flaw_in(name: Str) -> Str? {
  for letter in name.chars {
    if unicode.category(letter) is :control { return "a control character, such as a tab" }
    if letter == '\u{2800}' { return "the blank Braille cell" }

    // An embedding or an isolate can turn "anoM" into "Mona" just as an override does.
    if letter is '\u{202a}'..='\u{202e}' | '\u{2066}'..='\u{2069}' {
      return "a mark that overrides the text's direction"
    }
  }

  none
}
