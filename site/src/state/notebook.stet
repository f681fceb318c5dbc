// The sheet that's open, and those that are saved in this browser. Editing an example saves a copy
// of it, so opening something else never loses anyone's work.
import json { Json }
import page
import router
import storage
import extra/code_view { CodeField, Mark }
import widgets/toasts
import ../sheets/examples
import ../sheets/sheets { Field, Sheet }

pub data Saved { key id: Text, sheet: Sheet }
pub Saved is Json

// The latest to be edited comes first.
data Library { sheets: List<Saved> = [], last_open: Text = "" }
Library is Json

const blank = "# My notepad\n\n"

live library = storage.slot("notepads", Library {}, on.outside_change: take_in_edits())
pub live saved = @library.value.sheets
pub live has_failed = @library.has_failed

pub var open_id = ""
pub var sheet = Sheet { text: "" }
pub live text = @sheet.text
pub live is_example = examples.find(@open_id) is not none

// Another tab may have deleted the sheet that's open here.
pub live is_deleted = @openings > 0 and not @is_example and not @saved.any(it => it.id == @open_id)

// Whether the latest sheet to be stored didn't fit. The library keeps it for its next save.
var was_turned_away = false
pub live has_unsaved_work = @was_turned_away and @has_failed

// The open sheet as it was when it was last opened or saved.
var unedited = Sheet { text: "" }

// How many times a sheet has been opened, so that what's about one sheet can start over.
pub var openings = 0

// How many times another tab has changed the text, and the lookups. Their fields are replaced each
// time, or Undo and Redo would replay old steps on what's there now. A rival is chosen from a list,
// which has no Undo. A guess's field isn't replaced. Its old steps do no harm unless they began in
// an empty field, which is a gap that README.md lists.
var outside_text_edits = 0
pub var outside_lookup_edits = 0

task reopen_last { show(@library.value.last_open) }

task save_edits {
  restart on @sheet

  if @sheet == @unedited { return }
  if @is_example { @open_id = page.uuid() }
  @unedited = @sheet
  store(Saved { id: @open_id, sheet: @sheet })
}

task guard_unsaved_work {
  run while @has_unsaved_work

  await router.ask_before_leaving("Your work couldn’t be saved. Leave anyway?")
}

pub fn open(id: Str) {
  show(id)
  @library.change(it => it.last_open = id)
}

// Opens a sheet from elsewhere, and saves it unless it's here already.
pub fn add(sheet: Sheet) {
  if @saved.first_where(it => it.sheet == sheet) is some(same) { return open(copy same.id) }
  if examples.all.first_where(it => it.sheet == sheet) is some(same) { return open(same.id) }
  id = page.uuid()
  store(Saved { id, sheet })
  load(id, sheet)
}

pub action start_new() {
  restart if running

  add(Sheet { text: blank })
  await next_draw()
  Window.focus("notepad")
  Window.place_caret("notepad", blank)
}

pub action delete_open() {
  overlap if running

  (id, deleted) = (copy @open_id, copy @sheet)
  @library.change(it => it.sheets.retain(other => other.id != id))
  open(@saved.first()?.id else "")
  if await toasts.show_with_button("Deleted “{deleted.title()}”", "Undo") { add(deleted) }
}

pub fn entry(field: Field, name: Str) -> Text { @sheet.entry(field, name) }

pub fn set_entry(field: Field, name: Str, typed: Str) { @sheet.set_entry(field, name, typed) }

// This is here because only a var's own file can tie it to a field. Python's colors suit the
// notation, which has the same comments and strings.
pub view TextField(marks: [Mark]) {
  <CodeField
    id="notepad"
    key={(@openings, @outside_text_edits)}
    aria-label="Definitions"
    language="python"
    value={edit @sheet.text}
    marks={marks}
  />
}

// An id that nothing has any more gets the first example.
fn show(id: Str) {
  found = @saved.first_where(it => it.id == id)?.sheet
  match (found, examples.find(id)) {
    (some(sheet), _) | (_, some(sheet)) => load(id, copy sheet)
    else => load(examples.all[0].id, examples.all[0].sheet)
  }
}

fn load(id: Str, sheet: Sheet) {
  @open_id = id
  fill_in(sheet)
  @openings += 1
}

fn fill_in(sheet: Sheet) { (@sheet, @unedited) = (sheet, sheet) }

fn store(latest: Saved) {
  @library.change(it => {
    it.sheets.retain(other => other.id != latest.id)
    it.sheets.insert(0, latest)
    it.last_open = latest.id
  })

  @was_turned_away = @library.has_failed
}

// Another tab may be editing the same sheet, and the next edit here mustn't undo its work.
fn take_in_edits() {
  newest = @saved.first_where(it => it.id == @open_id)?.sheet else return
  if newest.text != @sheet.text { @outside_text_edits += 1 }
  if newest.lookups != @sheet.lookups { @outside_lookup_edits += 1 }
  fill_in(newest)
}
