// The steward's forms for adding a material and changing its plan.
import editing { Draft }
import router
import ../../src/inventory { ShownMaterial }
import ../../src/materials
import ../../src/records { Plan }
import ./delivery_dialogs { BottleFields, LotFields }
import ./form_parts { FormButtons, FormDialog, UnitField }
import ./layout { Field }

pub view NewMaterialDialog(on.close) {
  var draft = Draft<Plan>.blank()

  <FormDialog title="Add a material" on.close={on.close()}>
    <form
      edits={edit @draft}
      key={1}
      on.submit={
        id = await Server.materials.add(form)
        router.push("/materials/{id}")
      }
    >
      <PlanFields plan={edit @draft}/>
      <hgroup>
        <h3>"The batch in use now"</h3>
        <p>"This is the baseline, so it needs no comparison."</p>
      </hgroup>
      <LotFields/>
      <BottleFields/>
      <FormButtons submit="Add to the shelf" on.cancel={on.close()}/>
    </form>
  </FormDialog>
}

pub view PlanDialog(material: ShownMaterial, on.close) {
  var draft = Draft.of(material.plan)

  <FormDialog title="Plan for {material.plan.name}" on.close={on.close()}>
    <form
      edits={edit @draft}
      key={material.id}
      on.submit={
        await Server.materials.change_plan(material.id, form)
        on.close()
      }
    >
      <PlanFields plan={edit @draft}/>
      <FormButtons submit="Save" on.cancel={on.close()}/>
    </form>
  </FormDialog>
}

view PlanFields(edit plan: Draft<Plan>) {
  <div class="pair">
    <Field label="Name" value={edit @plan.name} required autocomplete="off" autofocus/>
    <Field label="Used as" value={edit @plan.purpose} placeholder="Electron transport"/>
  </div>
  <div class="pair">
    <UnitField label="A usual experiment takes" value={edit @plan.experiment_size} required/>
    <UnitField label="Hold back for a comparison" value={edit @plan.held} required/>
  </div>
  <div class="pair">
    <UnitField label="A comparison takes" unit="days" value={edit @plan.comparison_days} required/>
    <UnitField label="A delivery takes" unit="days" value={edit @plan.delivery_days} required/>
  </div>
}
