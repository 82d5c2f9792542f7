// Rolling the egg by pointing at a tile, or by dragging it there. The life of a press on the cave:
//
// 1. It lands (`press`). If it joins another finger, or ends a double press that began elsewhere,
//    it's ignored. On a held egg it only sets that down. A mouse on any tile but the egg's clicks
//    at once. Any other press is undecided, since a finger may be the start of a pinch, and a press
//    on the egg may be the start of a drag, which doesn't follow the mother.
// 2. It may leave its tile (`move`). From then on it's a drag, and the egg follows it.
// 3. It's let go (`lift`). If it's still undecided, it was a click.
//
// It ends with no click if the browser takes it away (`abandon`), or if a second finger lands while
// it's undecided. Until it ends, the cave heeds no other pointer.
//
// Those four are the canvas's handlers. `Page` adds the two things that may happen off the canvas:
// a second finger (`listen_for_pinches`), and the first half of a double press (`lift_on_page`).
import browser
import ./art/shapes { Point, at }
import ./art/terrain
import ./foresight
import ./game
import ./rules/cave { Place }
import ./rules/egg { Egg }
import ./rules/pose { Direction }
import ./rules/steering

// The halves of a double press are no further apart than this.
const double_press_ms = 500.0
const double_press_pixels = 40.0

type Phase =
  // A mouse that isn't pressed.
  | hovering
  | setting_down
  // `seen` is the egg that the player saw as they pressed.
  | undecided(seen: Egg)
  // The click has been made, and the mouse may yet drag on from there.
  | clicked
  | dragging

// What one pointer is doing on the cave, and the tile that it's over.
data Gesture { id: Int, tile: Place, phase: Phase }

var gesture: Gesture? = none

// Where and when the latest press on anything but the cave's tiles was let go.
var press_elsewhere: (Point, F64)? = none

// The rolls that a click would make, for as long as one may come.
pub live preview = match @gesture {
  some(Gesture { tile, phase: :hovering | :undecided(_), .. }) => click_route(tile) else []
  else => List<Direction>()
}

pub fn press(event: PointerEvent) {
  if event.button != 0 or is_busy_with_another(event) { return }
  if game.scene is :hatched(_) { return game.breathe_fire() }
  if joins_a_finger(event) or ends_double_press(event) { return }

  (id, tile) = (event.id, tile_under(event))
  if game.scene == :candling {
    @gesture = Gesture { id, tile, phase: :setting_down }
    game.toggle_candling()
  } else if event.touch or tile == game.egg.place {
    @gesture = Gesture { id, tile, phase: :undecided(game.egg) }
  } else {
    @gesture = Gesture { id, tile, phase: :clicked }
    click(tile, game.egg)
  }
}

pub fn move(event: PointerEvent) {
  (id, tile) = (event.id, tile_under(event))
  if is_busy_with_another(event) or @gesture?.tile == tile { return }
  match @gesture {
    none | some(Gesture { phase: :hovering, .. }) => {
      if not event.touch { @gesture = Gesture { id, tile, phase: :hovering } }
    }
    some(Gesture { phase: :setting_down, .. }) => {}
    some(Gesture { tile: pressed, phase: :undecided(seen), .. }) => {
      // A finger that came down on another tile brings the egg there first, as a mouse would.
      if pressed != seen.place { click(pressed, seen) }
      drag_to(id, tile)
    }
    some(Gesture { phase: :clicked | :dragging, .. }) => drag_to(id, tile)
  }
}

pub fn lift(event: PointerEvent) {
  if is_busy_with_another(event) { return }
  Gesture { tile, phase, .. } = @gesture.take() else return
  match phase {
    :undecided(seen) => click(tile, seen)
    :setting_down => note_press_elsewhere(event)
    :hovering | :clicked | :dragging => {}
  }
}

pub fn abandon(event: PointerEvent) {
  if not is_busy_with_another(event) { @gesture = none }
}

// Two fingers together are a pinch, even if the second lands off the page.
pub fn listen_for_pinches() {
  window.on_pointerdown(
    event => if not event.is_primary and @gesture?.phase is some(:undecided(_)) { @gesture = none },
    capture: true,
  )
}

// The page hears every pointer that's let go, and those on the cave are for `lift` alone.
pub fn lift_on_page(event: PointerEvent) {
  target = browser.event_of(event.handle)?.target?.as<Element>()
  if target?.matches(".stage canvas") != true { note_press_elsewhere(event) }
}

fn click(tile: Place, seen: Egg) {
  // A key or another tab may have changed things since the press.
  if game.scene == :cave and game.egg == seen { game.roll_to(tile, click_route(tile)) }
}

fn click_route(tile: Place) -> List<Direction>? {
  steering.click_route(game.egg, foresight.advice, tile)
}

fn drag_to(id: Int, tile: Place) {
  @gesture = Gesture { id, tile, phase: :dragging }
  if game.scene == :cave { game.roll_to(tile, steering.drag_route(game.egg, tile)) }
}

fn tile_under(event: PointerEvent) -> Place {
  terrain.place_at(at(event.x, event.y) * (shapes.width / event.width))
}

// Whether some other pointer is in the middle of a press on the cave.
fn is_busy_with_another(event: PointerEvent) -> Bool {
  @gesture is some(gesture) and gesture.phase != :hovering and gesture.id != event.id
}

// Whether this finger found another already down, anywhere on the screen.
fn joins_a_finger(event: PointerEvent) -> Bool {
  browser.event_of(event.handle)?.as<browser.PointerEvent>()?.is_primary == false
}

// This press may have closed a dialog or set the egg down, and so uncovered the cave.
fn note_press_elsewhere(event: PointerEvent) {
  @press_elsewhere = (at(event.client_x, event.client_y), event.time_stamp)
}

fn ends_double_press(event: PointerEvent) -> Bool {
  (spot, time) = @press_elsewhere else return false
  distance = (at(event.client_x, event.client_y) - spot).length()
  event.time_stamp - time <= double_press_ms and distance <= double_press_pixels
}
