// Rolling the egg by pointing at a tile, or by dragging it there.
import ./art/shapes { Point, at }
import ./art/terrain
import ./foresight
import ./game
import ./rules/cave { Place }
import ./rules/egg { Egg }
import ./rules/pose { Direction }
import ./rules/steering

// The halves of a double press are no further apart than this.
const double_press_ms = 500.0
const double_press_pixels = 40.0

type Gesture =
  // A press that isn't yet known to be a click, and the egg that the player saw as they made it.
  | undecided(place: Place, seen: Egg)
  | dragging
  // The press that set a held egg down, which does nothing more.
  | setting_down

// The pointer that's down on the cave. Any other is ignored.
data Hold { id: Int, gesture: Gesture }

var hold: Hold? = none
var pointed_at: Place? = none

// Whether the latest press was by a finger that found another already down.
var is_extra_finger = false

// Where and when the latest press on anything but the cave was let go.
var other_press: (Point, F64)? = none

// The rolls that a click would make. A drag wouldn't make them, so it shows none.
pub live preview = route_to_pointer() else List<Direction>()

fn route_to_pointer() -> List<Direction>? {
  if @hold?.gesture is some(:dragging | :setting_down) { return none }
  click_route(try @pointed_at)
}

fn click_route(place: Place) -> List<Direction>? {
  steering.click_route(game.egg, foresight.advice, place)
}

fn place_under(event: PointerEvent) -> Place {
  terrain.place_at(at(event.x, event.y) * (shapes.width / event.width))
}

fn is_second_pointer(event: PointerEvent) -> Bool { @hold is some(hold) and hold.id != event.id }

pub fn note_other_press(event: PointerEvent) {
  @other_press = (at(event.client_x, event.client_y), event.time_stamp)
}

// The first half may have closed a dialog or set the egg down, and so uncovered the cave.
fn ends_double_press(event: PointerEvent) -> Bool {
  (spot, time) = @other_press else return false
  distance = (at(event.client_x, event.client_y) - spot).length()
  event.time_stamp - time <= double_press_ms and distance <= double_press_pixels
}

// This hears of each press before the cave does, wherever in the window it lands.
pub fn note_landing(is_alone: Bool) {
  @is_extra_finger = not is_alone

  // Two fingers together are a pinch, and not a tap or a drag.
  if @is_extra_finger and @hold?.gesture is some(:undecided(_, _)) { let_go() }
}

pub fn press(event: PointerEvent) {
  if event.button != 0 or is_second_pointer(event) { return }
  if game.scene is :hatched(_) { return game.breathe_fire() }
  if @is_extra_finger or ends_double_press(event) { return }
  if game.scene == :candling {
    @hold = Hold { id: event.id, gesture: :setting_down }
    return game.toggle_candling()
  }

  place = place_under(event)
  @pointed_at = place
  @hold = Hold { id: event.id, gesture: :undecided(place, game.egg) }

  // A finger may be the start of a pinch. A press on the egg may be the start of a drag, which
  // doesn't follow the mother.
  if not event.touch and place != game.egg.place { click() }
}

// Takes an undecided press for a click, from which the pointer may drag on.
fn click() {
  some(Hold { id, gesture: :undecided(place, seen) }) = @hold else return
  @hold = Hold { id, gesture: :dragging }

  // A key or another tab may have changed things since the press.
  if game.scene == :cave and game.egg == seen { game.roll_to(place, click_route(place)) }
}

pub fn move(event: PointerEvent) {
  if is_second_pointer(event) or (event.touch and @hold is none) { return }
  place = place_under(event)
  if @pointed_at == place { return }
  @pointed_at = place
  gesture = @hold?.gesture else return
  if gesture == :setting_down { return }

  // A finger that came down on another tile brings the egg there first, as the mouse would have.
  if gesture is :undecided(pressed, seen) and pressed != seen.place { click() }
  @hold = Hold { id: event.id, gesture: :dragging }
  if game.scene == :cave { game.roll_to(place, steering.drag_route(game.egg, place)) }
}

pub fn lift(event: PointerEvent) {
  // The page is to hear only of presses on other things.
  event.stop_propagation()
  if is_second_pointer(event) { return }
  if @hold?.gesture == :setting_down { note_other_press(event) }
  click()
  let_go()
}

pub fn release(event: PointerEvent) {
  if not is_second_pointer(event) { let_go() }
}

fn let_go() {
  @hold = none
  @pointed_at = none
}
