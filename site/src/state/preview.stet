// What has been worked out about the chosen definition. That's done in a worker, so that a heavy
// definition never holds up typing.
import worker
import ../notation/parser
import ../notation/syntax { Notes, Problem }
import ../pictures/previews { Preview }
import ./notebook

pub type Reading = read(Notes) | faulty(Problem)

// A definition, in one version of the notepad's text.
pub data Subject { text: Text, name: Text }

pub const pause_in_typing = 150ms

pub live reading = read_notes(notebook.text)
pub var largest_size: Size = 30

// The latest preview that could be made. Its notes may have been edited since.
pub var shown: Preview? = none
var wanted_name = ""

pub live subject: Subject? = @shown.map(it => Subject { text: it.notes.text, name: it.name })

// Whether the preview is of the text that's in the editor now.
pub live is_current = @shown is some(it) and it.notes.text == notebook.text

pub live problem: Problem? = match (@reading, @shown) {
  (:faulty(found), _) => found
  (_, some(Preview { finding: :rejected(found), .. })) if @is_current => found
  else => none
}

pub fn choose(name: Str) { @wanted_name = name }

pub fn count_up_to(size: Size) { @largest_size = size }

// The last sheet's preview would be misleading beside a new one that can't be read.
task start_afresh {
  restart on notebook.openings

  (@shown, @wanted_name) = (none, "")
}

task keep_up {
  restart on @reading, @wanted_name, @largest_size, notebook.openings

  if @shown is not none and not @is_current { await sleep(pause_in_typing) }
  :read(notes) = copy @reading else return
  (wanted, largest) = (copy @wanted_name, @largest_size)
  @shown = await worker.run(() => Preview.of(notes, wanted, largest))
    else Preview.of(notes, wanted, largest)
}

fn read_notes(text: Str) -> Reading {
  :read(parser.parse(text) catch found { return :faulty(found) })
}
