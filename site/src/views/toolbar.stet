import icons { Icon }
import widgets/menus
import ../rules/examples { Example }
import ../survey

pub view Toolbar() {
  <div class="row toolbar">
    <menus.Menu class="ghost">
      view label() { <Icon name={icons.flashlight}/>"Examples" }
      for example in Example.all {
        <menus.MenuItem on.click={survey.open(example.notebook())}>{example.label}</menus.MenuItem>
      }
    </menus.Menu>
  </div>
}
