// What people may type. A form shows the message that follows each `where`.
import time

pub type Name = Text
  where not it.is_blank() and it.char_count() <= 100, "Enter a name of up to 100 characters."

pub type Line = Text where it.char_count() <= 200, "Keep this to 200 characters."
pub type Note = Text where it.char_count() <= 2_000, "Keep this to 2,000 characters."

pub type Remark = Text
  where not it.is_blank() and it.char_count() <= 2_000,
    "Write something, in up to 2,000 characters."

// It has no spaces or slashes, so it can't be mistaken for the label of a join or a fragment.
pub type FieldNumber = Text
  where is_field_number(it.trim()), "Use up to 20 letters, digits, hyphens or dots, as in WH-114."

fn is_field_number(text: Str) -> Bool {
  1 <= text.size <= 20 and text.bytes.all(c => c is 'a'..='z' | 'A'..='Z' | '0'..='9' | '-' | '.')
}

// What a researcher knows about a block when it arrives.
pub data FieldRecord {
  number: FieldNumber,
  contents: Name,
  locality: Name,
  formation: Line = "",
  taxon: Line = "",
  collected_on: time.Date? = none,
  notes: Note = "",
}

pub const max_parts = 50

// The names of the pieces that one is split into.
pub type Parts = List<Name>
  where 2 <= it.size <= max_parts, "Split it into 2 to 50 pieces at a time."
