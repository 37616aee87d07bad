// The bar numbers above the water. Each opens a menu for its bar.
import icons { Icon }
import widgets/menus
import ./editor
import ./tune { Bar, bar_count }

pub view Ruler() {
  <div class="ruler">
    <span></span>
    for bar in 0..bar_count { <BarMenu bar={bar}/> }
  </div>
}

view BarMenu(bar: Bar) {
  live following = (bar + 1) % bar_count

  <menus.Menu class="bar plain">
    view label() { "Bar {bar + 1}"<Icon name={icons.chevron_down}/> }
    <menus.MenuItem on.click={editor.change(it => it.copy_bar(bar, @following))}>
      "Copy to bar {@following + 1}"
    </menus.MenuItem>
    <menus.MenuItem on.click={editor.change(it => it.copy_to_every_bar(bar))}>
      "Copy to every bar"
    </menus.MenuItem>
    <menus.MenuItem on.click={editor.change(it => it.clear_bar(bar))}>
      "Clear this bar"
    </menus.MenuItem>
  </menus.Menu>
}
