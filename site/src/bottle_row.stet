// One bottle of a batch, with the steward's forms for it.
import calls
import editing { Draft }
import icons { Icon }
import widgets/menus { Menu, MenuItem }
import ../../src/bottles { Contents }
import ../../src/inventory { ShownBottle }
import ./form_parts { FormButtons, FormDialog, UnitField }
import ./layout { Field }
import ./words { mg }

type OpenForm = weighing | moving

pub view BottleRow(bottle: ShownBottle, is_steward: Bool, may_be_in_comparison: Bool) {
  var open: OpenForm? = none

  <li class="bottle">
    <div>"Bottle {bottle.number}" <small>{bottle.place}</small></div>
    <span class="number left">
      {mg(bottle.left)} <span class="muted">" of {mg(bottle.size)}"</span>
    </span>
    if is_steward {
      <Menu class="ghost icon" aria-label="Change bottle {bottle.number}">
        view label() { <Icon name={icons.ellipsis}/> }
        <MenuItem on.click={@open = :weighing}>"Weigh it"</MenuItem>
        <MenuItem on.click={@open = :moving}>"Move it"</MenuItem>
      </Menu>
    }
    match @open {
      some(:weighing) => <WeighDialog
        bottle={bottle}
        may_be_in_comparison={may_be_in_comparison}
        on.close={@open = none}
      />
      some(:moving) => <MoveDialog bottle={bottle} on.close={@open = none}/>
      none => {}
    }
  </li>
}

view WeighDialog(bottle: ShownBottle, may_be_in_comparison: Bool, on.close) {
  live decision = calls.deciding_on(Contents { bottle: bottle.number, left: bottle.left })

  <FormDialog title="Weigh bottle {bottle.number}" on.close={on.close()}>
    <form
      on.submit={
        await Server.bottles.weigh(@decision.seen, form)
        on.close()
      }
    >
      if may_be_in_comparison {
        <p class="alert warning">
          <Icon name={icons.triangle_alert}/>
          <span>
            "If a comparison is running, record it first. Otherwise what it has taken from this bottle will come off twice."
          </span>
        </p>
      }
      <UnitField
        label="Material in the bottle"
        name="found"
        hint="The register says {mg(bottle.left)}."
        required
        autofocus
      />
      <Field
        label="Why it differs"
        name="note"
        placeholder="A spill, or a withdrawal that wasn't recorded"
        autocomplete="off"
      />
      <FormButtons submit="Record weight" on.cancel={on.close()}/>
    </form>
  </FormDialog>
}

view MoveDialog(bottle: ShownBottle, on.close) {
  var draft = Draft.of(bottle.place)

  <FormDialog title="Move bottle {bottle.number}" on.close={on.close()}>
    <form
      edits={edit @draft}
      key={bottle.number}
      on.submit={
        await Server.bottles.relocate(bottle.number, form)
        on.close()
      }
    >
      <Field label="Kept in" value={edit @draft} autofocus/>
      <FormButtons submit="Save" on.cancel={on.close()}/>
    </form>
  </FormDialog>
}
