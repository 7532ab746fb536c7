// The first screen, which has every material.
import ../../src/shelf
import ./layout { Shell }

view ShelfScreen() at "/" in Shell {
  live materials = await Server.shelf.list()

  <title>"Shelf"</title>
  <h1>"Shelf"</h1>
  if @materials.is_empty() {
    <div class="empty"><h2>"Nothing on the shelf yet"</h2></div>
  }
  <ul class="list">
    for material in @materials { <li>{material.plan.name}</li> }
  </ul>
}
