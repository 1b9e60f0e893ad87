// The changes to the tree that start from one stage.
import icons { Icon }
import widgets/menus { Menu, MenuItem }
import ../place
import ../rules/nesting
import ../rules/recipe { Stage }
import ../store

fn add_stage_after(id: Int) {
  new_id = nesting.unused_id(store.current.product)
  if store.change(it => nesting.add_stage_after(edit it.product, id, "New stage")) {
    place.name_stage(new_id)
  }
}

fn skip_stage(id: Int, stand_in: Int) {
  store.change(it => nesting.skip(edit it.product, id))
  place.open_stage(stand_in)
}

fn remove_stage(id: Int, parent: Int) {
  store.change_stage(parent, it => it.lines.retain(line => line.stage_id() != id))
  place.open_stage(parent)
}

pub view StageMenu(stage: Stage) {
  <Menu class="icon" aria-label="Stage actions">
    view label() { <Icon name={icons.ellipsis}/> }
    <MenuItem on.click={add_stage_after(stage.id)}>"Add a stage after this one"</MenuItem>
    if nesting.stand_in(stage) is some(child) {
      <MenuItem on.click={skip_stage(stage.id, child.id)}>
        "Remove it, but keep {child.name}"
      </MenuItem>
    }
    if nesting.parent_of(store.current.product, stage.id) is some(parent) {
      <MenuItem class="danger" on.click={remove_stage(stage.id, parent.id)}>
        "Remove it and all that's in it"
      </MenuItem>
    }
  </Menu>
}
