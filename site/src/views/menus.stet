// The menus in the top bar.
import icons { Icon }
import widgets/menus { Menu, MenuItem, RadioItem }
import ../sheets/examples { Topic }
import ../state/notebook
import ../state/sharing

pub view ExampleMenu() {
  <Menu class="primary">
    view label() { "Examples" <Icon name={icons.chevron_down}/> }
    for topic in Topic.all {
      <div role="group" aria-label={topic.title}>
        <p class="heading" aria-hidden="true">{topic.title}</p>
        for example in examples.all.filter(it => it.topic == topic) {
          <MenuItem on.click={notebook.open(example.id)}>{example.sheet.title()}</MenuItem>
        }
      </div>
    }
  </Menu>
}

pub view NotepadMenu() {
  <Menu class="ghost" aria-label="My notepads">
    view label() {
      <Icon name={icons.notebook_pen}/><span class="wide-only">"My notepads"</span>
    }
    <MenuItem on.click={notebook.start_new()}><Icon name={icons.plus}/>"New notepad"</MenuItem>
    if not notebook.is_example {
      <MenuItem on.click={notebook.delete_open()}>
        <Icon name={icons.trash}/>"Delete this notepad"
      </MenuItem>
    }
    <p class="heading" aria-hidden="true">
      if notebook.saved.is_empty() {
        "Whatever you edit is saved here"
      } else if notebook.has_unsaved_work {
        "Not all of these could be saved"
      } else {
        "Saved in this browser"
      }
    </p>
    for it in notebook.saved {
      <RadioItem checked={it.id == notebook.open_id} on.click={notebook.open(it.id)}>
        {it.sheet.title()}
      </RadioItem>
    }
  </Menu>
}

pub view ShareButton() {
  <button class="ghost" aria-label="Copy a link" on.click={sharing.copy_link()}>
    <Icon name={icons.link}/>
    <span class="wide-only">"Copy a link"</span>
  </button>
}
