// The forms for what arrives.
import ./form_parts { UnitField }
import ./layout { Field }

pub view LotFields(supplier: Str = "") {
  <div class="pair">
    <Field label="Lot number" name="number" required autocomplete="off"/>
    <Field label="Supplier" name="supplier" value={supplier}/>
  </div>
}

pub view BottleFields(place: Str = "") {
  <div class="pair">
    <Field label="Bottles" name="count" inputmode="numeric" value="1" required/>
    <UnitField label="In each bottle" name="size" required/>
    <Field label="Kept in" name="place" value={place} placeholder="Glovebox 1"/>
  </div>
}
