// The notepad that's open.
import extra/code_view { CodeField, Mark }
import ../sheets/examples

pub var text = examples.all[0].sheet.text
var guesses = examples.all[0].sheet.guesses

// How many times a sheet has been opened, so that what's about one sheet can start over.
pub var openings = 0

pub fn open(id: Str) {
  sheet = examples.find(id) else return
  (@text, @guesses) = (sheet.text, sheet.guesses)
  @openings += 1
}

pub fn guess_for(name: Str) -> Text { @guesses.get(name) else "" }

pub fn set_guess(name: Str, typed: Str) { @guesses[name] = typed }

// This is here because only a var's own file can tie it to a field. Python's colors suit the
// notation, which has the same comments and strings.
pub view TextField(marks: [Mark]) {
  <CodeField
    id="notepad"
    key={@openings}
    aria-label="Definitions"
    language="python"
    value={edit @text}
    marks={marks}
  />
}
