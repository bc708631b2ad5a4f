// Lets the owner play the app team, and send in a change to see what the lab makes of it.
import icons { Icon }
import widgets/menus { Menu, MenuItem }
import ../console
import ../rules/phones { Model }

pub view SubmitMenu() {
  <Menu class="small" disabled={console.is_closed}>
    view label() { <Icon name={icons.plus}/>"Submit a change" }
    <MenuItem on.click={console.submit(:sound)}>"A good one"</MenuItem>
    <MenuItem on.click={for _ in 0..10 { console.submit(:sound) }}>
      "Ten good ones"
    </MenuItem>
    <MenuItem on.click={console.submit(:broken)}>"One that's broken everywhere"</MenuItem>
    for model in Model.all {
      <MenuItem on.click={console.submit(:broken_on(model))}>
        "One that's broken on the {model.title}"
      </MenuItem>
    }
    <MenuItem on.click={console.submit_clashing_pair()}>"Two that only fail together"</MenuItem>
  </Menu>
}
