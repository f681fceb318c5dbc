// A notepad, as it's saved.
import json { Json }
import unicode

// `guesses` has the guess for each definition, by its name.
pub data Sheet { text: Text, guesses: Map<Text, Text> = Map() }
pub Sheet is Json

// A sheet is called after its first line that says anything, which is usually a comment.
pub fn Sheet.title(self) -> Text {
  for line in @text.lines() {
    words = unicode.trim(line.trim().strip_prefix("#") else line)
    if not words.is_empty() { return unicode.truncate(words, 36) }
  }

  "Untitled"
}

expect Sheet { text: "\n #\n # Fák \nA = a" }.title() == "Fák"
expect Sheet { text: "A = a" }.title() == "A = a"
expect Sheet { text: " " }.title() == "Untitled"
