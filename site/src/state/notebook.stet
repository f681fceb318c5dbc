// The notepad that's open.
import extra/code_view { CodeField, Mark }

pub var text = """
  # Binary trees
  Tree = leaf
       | node(Tree, Tree)

  size leaf = 0
  """

// The guess for each definition, by its name.
var guesses = Map<Text, Text>()

pub fn guess_for(name: Str) -> Text { @guesses.get(name) else "" }

pub fn set_guess(name: Str, typed: Str) { @guesses[name] = typed }

// This is here because only a var's own file can tie it to a field. Python's colors suit the
// notation, which has the same comments and strings.
pub view TextField(marks: [Mark]) {
  <CodeField
    id="notepad"
    aria-label="Definitions"
    language="python"
    value={edit @text}
    marks={marks}
  />
}
