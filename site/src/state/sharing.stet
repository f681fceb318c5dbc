// A link holds a whole sheet after its #, so sharing needs no server.
import browser
import router
import widgets/toasts
import ../sheets/sheets { Sheet }
import ./notebook

// The sheet is taken out of the address, or a reload would bring it back over later edits.
task open_link {
  run while notebook.openings > 0
  restart on router.fragment()

  if router.fragment().is_empty() { return }
  match Sheet.unpack(router.fragment()) {
    some(sheet) => notebook.add(sheet)
    none =>
      toasts.show("That link doesn’t hold a notepad. It may have been cut short.", kind: :error)
  }

  router.replace("#")
}

pub action copy_link() {
  skip if running

  link = "{window.origin}{router.url.cut('#').0}#{notebook.sheet.pack()}"
  if await Clipboard.write(link) {
    toasts.show("Copied a link to this notepad, with its guesses and checks.", kind: :success)
  } else {
    toasts.show("This browser wouldn’t copy the link.", kind: :error)
  }
}
