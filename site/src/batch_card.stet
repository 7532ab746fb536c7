// One batch of a material, with its bottles.
import locale
import ../../share/holding { Standing }
import ../../src/inventory { ShownBatch, ShownBottle }
import ./vial { Vial }
import ./words { mg }

pub view BatchCard(batch: ShownBatch) {
  <article class="card batch" aria-label="Lot {batch.lot.number}">
    <Vial batch={batch}/>
    <div class="stack">
      <header class="row">
        <hgroup>
          <h3>
            "Lot {batch.lot.number} "
            <span class="badge {tone(batch.standing)}">{batch.standing.label}</span>
          </h3>
          <p>{origin(batch)}</p>
        </hgroup>
      </header>
      <ul class="list">
        for bottle in batch.bottles { <BottleRow bottle={bottle}/> }
      </ul>
    </div>
  </article>
}

view BottleRow(bottle: ShownBottle) {
  <li class="bottle">
    <div>"Bottle {bottle.number}" <small>{bottle.place}</small></div>
    <span class="number left">
      {mg(bottle.left)} <span class="muted">" of {mg(bottle.size)}"</span>
    </span>
  </li>
}

table tone(standing: Standing) -> Literal {
  :in_use    => "primary"
  :freed     => "success"
  :waiting   => "warning"
  :rejected  => "danger"
  :sent_back => ""
}

fn origin(batch: ShownBatch) -> Text {
  day = locale.moment_date(batch.arrived_at)
  if batch.lot.supplier.is_blank() {
    "Received {day}"
  } else {
    "Received {day} from {batch.lot.supplier}"
  }
}
