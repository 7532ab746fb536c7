// A drawing of some batches, as if they were all in one bottle. What's held lies at the bottom,
// then what's booked, and what's free is on top.
import ../../share/amounts { Mg }
import ../../src/inventory { ShownBatch }
import ./words { split }

// Where the inside of the bottle ends, and its height, in the drawing's units.
const floor = 102.0
const depth = 70.0

pub view Vial(batches: List<ShownBatch>) {
  live left = batches.sum(it => it.left)
  live (free, held) = (batches.sum(it => it.free), batches.sum(it => it.held))
  live booked = batches.sum(it => it.booked)
  live is_locked = batches.all(it => it.standing is not :in_use | :freed)

  // A weighing can find more than the labels said.
  live full = max(@left, batches.sum(it => it.bottles.sum(bottle => bottle.size)))
  live (level, held_level) = (height(@left, @full), height(@held, @full))
  live booked_level = height(@held + @booked, @full)

  <svg class="vial" viewBox="0 0 60 108" role="img" aria-label={split(@free, @booked, @held)}>
    <rect class="cap" x="15" y="2" width="30" height="13" rx="3"/>
    <path
      class="glass"
      d="M19 15v5c0 4-15 4-15 13v65a8 8 0 0 0 8 8h36a8 8 0 0 0 8-8V33c0-9-15-9-15-13v-5z"
    />
    <g class="contents">
      <rect
        class="level"
        class.locked={@is_locked}
        x="8"
        y={floor - @level}
        width="44"
        height={@level}
      />
      if @booked > 0 {
        <rect class="booked" x="8" y={floor - @booked_level} width="44" height={@booked_level}/>
      }
      <rect class="held" x="8" y={floor - @held_level} width="44" height={@held_level}/>
    </g>
  </svg>
}

fn height(amount: Mg, full: Mg) -> F64 {
  (depth * F64(amount.units) / F64(full.units) * 10.0).round() / 10.0
}
