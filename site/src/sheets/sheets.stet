// A notepad, as it's saved.
import codec
import json { Json }
import unicode

// Each map goes by a definition's name, and has what was typed or chosen for it.
pub data Sheet {
  text: Text,
  guesses: Map<Text, Text> = Map(),
  lookups: Map<Text, Text> = Map(),
  // The name of the definition that it's compared with.
  rivals: Map<Text, Text> = Map(),
}

pub Sheet is Json

// What a sheet keeps for each definition.
pub type Field = guess | lookup | rival

pub fn Sheet.entry(self, field: Field, name: Str) -> Text { @entries(field).get(name) else "" }

// A field that's cleared leaves nothing behind to be saved.
pub fn Sheet.set_entry(edit self, field: Field, name: Str, entry: Str) {
  edit entries = @entries(field)
  if entry.is_empty() { _ = entries.swap_remove(name) } else { entries[name] = entry }
}

fn Sheet.entries(self, field: Field) -> edit Map<Text, Text> {
  match field {
    :guess => @guesses
    :lookup => @lookups
    :rival => @rivals
  }
}

// A sheet is called after its first line that says anything, which is usually a comment.
pub fn Sheet.title(self) -> Text {
  for line in @text.lines() {
    words = unicode.trim(line.trim().strip_prefix("#") else line)
    if not words.is_empty() { return unicode.truncate(words, 36) }
  }

  "Untitled"
}

// The sheet in letters that are safe in a link.
pub fn Sheet.pack(self) -> Text { codec.base64_url(json.encode(self)) }

pub fn Sheet.unpack(packed: Str) -> Sheet? {
  bytes = try codec.from_base64(packed)
  json.try_decode<Sheet>(try bytes.utf8())
}

test "a packed sheet unpacks unchanged" (sheet: Sheet) {
  expect Sheet.unpack(sheet.pack()) == sheet
}

expect Sheet { text: "\n #\n # Fák \nA = a" }.title() == "Fák"
expect Sheet { text: "A = a" }.title() == "A = a"
expect Sheet { text: " " }.title() == "Untitled"
