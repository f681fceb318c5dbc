// The menus in the top bar.
import icons { Icon }
import widgets/menus { Menu, MenuItem }
import ../sheets/examples { Topic }
import ../state/notebook

pub view ExampleMenu() {
  <Menu class="primary">
    view label() { "Examples" <Icon name={icons.chevron_down}/> }
    for topic in Topic.all {
      <div role="group" aria-label={topic.title}>
        <p class="heading" aria-hidden="true">{topic.title}</p>
        for example in examples.all.filter(it => it.topic == topic) {
          <MenuItem on.click={notebook.open(example.id)}>{example.sheet.title()}</MenuItem>
        }
      </div>
    }
  </Menu>
}
