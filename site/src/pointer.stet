// Rolling the egg by pointing at a tile, or by dragging it there.
import ./art/shapes { at }
import ./art/terrain
import ./foresight
import ./game
import ./rules/cave { Place }
import ./rules/pose { Direction }
import ./rules/steering

var pointed_at: Place? = none

// The id of the pointer that's dragging the egg. A second finger is ignored.
var holder: Int? = none

// The rolls that a click would make. A drag wouldn't make them, so it shows none.
pub live preview = route_to_pointer() else List<Direction>()

fn route_to_pointer() -> List<Direction>? {
  if @holder is none { click_route(try @pointed_at) } else { none }
}

fn click_route(place: Place) -> List<Direction>? {
  steering.click_route(game.egg, foresight.advice, place)
}

fn place_under(event: PointerEvent) -> Place {
  terrain.place_at(at(event.x, event.y) * (shapes.width / event.width))
}

pub fn press(event: PointerEvent) {
  if event.button != 0 or (@holder is some(id) and id != event.id) { return }
  if game.scene == :candling { return game.toggle_candling() }
  if game.scene is :hatched(_) { return game.breathe_fire() }
  @holder = event.id
  place = place_under(event)
  @pointed_at = place
  game.roll_to(place, click_route(place))
}

pub fn move(event: PointerEvent) {
  place = place_under(event)
  if @pointed_at == place or (@holder is some(id) and id != event.id) { return }
  @pointed_at = place
  if @holder is not none and game.scene == :cave {
    game.roll_to(place, steering.drag_route(game.egg, place))
  }
}

pub fn release(event: PointerEvent) {
  if @holder == event.id { @holder = none }
  @pointed_at = none
}
