// Rolling the egg by pointing at a tile, or by dragging it there.
import ./art/shapes { at }
import ./art/terrain
import ./foresight
import ./game
import ./rules/cave { Place }
import ./rules/egg { Egg }
import ./rules/pose { Direction }
import ./rules/steering

var pointed_at: Place? = none

// The id of the pointer that's dragging the egg. A second finger is ignored.
var holder: Int? = none

// A press that isn't yet known to be a click, and the egg that the player saw as they made it.
data Press { place: Place, seen: Egg }

var undecided: Press? = none

live is_dragging = @holder is not none and @undecided is none

// The rolls that a click would make. A drag wouldn't make them, so it shows none.
pub live preview = route_to_pointer() else List<Direction>()

fn route_to_pointer() -> List<Direction>? {
  if @is_dragging { none } else { click_route(try @pointed_at) }
}

fn click_route(place: Place) -> List<Direction>? {
  steering.click_route(game.egg, foresight.advice, place)
}

fn place_under(event: PointerEvent) -> Place {
  terrain.place_at(at(event.x, event.y) * (shapes.width / event.width))
}

fn is_second_pointer(event: PointerEvent) -> Bool { @holder is some(id) and id != event.id }

pub fn press(event: PointerEvent) {
  if event.button != 0 or is_second_pointer(event) { return }
  if game.scene == :candling { return game.toggle_candling() }
  if game.scene is :hatched(_) { return game.breathe_fire() }
  @holder = event.id
  place = place_under(event)
  @pointed_at = place
  @undecided = Press { place, seen: game.egg }

  // A press on the egg may be the start of a drag, which doesn't follow the mother.
  if place != game.egg.place { click() }
}

// A key or another tab may have changed things since the press, and then it's dropped.
fn click() {
  Press { place, seen } = @undecided.take() else return
  if game.scene == :cave and game.egg == seen { game.roll_to(place, click_route(place)) }
}

pub fn move(event: PointerEvent) {
  place = place_under(event)
  if @pointed_at == place or is_second_pointer(event) { return }
  @pointed_at = place
  @undecided = none
  if @holder is not none and game.scene == :cave {
    game.roll_to(place, steering.drag_route(game.egg, place))
  }
}

pub fn lift(event: PointerEvent) {
  if @holder == event.id { click() }
  release(event)
}

pub fn release(event: PointerEvent) {
  if is_second_pointer(event) { return }
  @holder = none
  @undecided = none
  @pointed_at = none
}
