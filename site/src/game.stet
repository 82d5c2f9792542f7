// The egg that's being raised, and all that the player can do to it.
import widgets/dialog
import widgets/toasts
import ./art/hatching { cracking_seconds }
import ./motion
import ./rules/cave { Place }
import ./rules/egg { Egg, Refusal }
import ./rules/handling
import ./rules/hatchling { Hatchling }
import ./rules/nests { Nest }
import ./rules/organs { Organ }
import ./rules/pose { Direction }
import ./saved
import ./sound

pub type Scene = cave | candling | hatched(Hatchling)

pub var nest = saved.latest_nest()
pub var egg = saved.egg_in(@nest)
pub var scene = first_scene(@egg)

// What the page is about: the dragon that's showing, or else the player's own egg. A dragon from
// the roost or a link needn't be from the nest where the player is.
pub live shown_nest = if @scene is :hatched(dragon) { dragon.nest } else { @nest }
pub live shown_egg = if @scene is :hatched(dragon) { dragon.egg } else { @egg }

// Why the latest move was refused, if it was.
pub var refusal: Refusal? = none

// The nest and the day that the mother was asked about, for as long as her advice stands.
var question: (Nest, Int)? = none

pub live has_asked = @question is not none

// A new egg is held to the lava first, to see what it needs.
fn first_scene(found: Egg) -> Scene {
  if found.is_untouched() { :candling } else { :cave }
}

fn show(next: Scene) {
  @scene = next
  @refusal = none
  motion.start_scene()
}

pub fn toggle_candling() {
  show(if @scene == :cave { :candling } else { :cave })
}

pub fn ask_mother() {
  if @scene == :candling { show(:cave) }
  @question = (@nest, @egg.day())
}

fn drop_old_question() {
  if @question != (@nest, @egg.day()) { @question = none }
}

pub fn roll(direction: Direction) { roll_along([direction]) }

// Takes the route that has been found to a tile, or says why there's none.
pub fn roll_to(goal: Place, found: List<Direction>?) {
  route = found else {
    @refusal = @egg.obstacle_at(goal) else :out_of_rolls
    return
  }

  roll_along(route)
}

fn roll_along(route: [Direction]) {
  if @scene == :candling { show(:cave) }
  seen = copy @egg
  for direction in route {
    @egg.roll(direction) catch reason {
      @refusal = reason
      return
    }

    motion.show_roll(direction)
    sound.roll()
  }

  save(seen)
}

pub fn rest() {
  if @scene != :cave { return }
  seen = copy @egg
  @egg.rest() catch _ { return }
  motion.show_night()
  sound.night(Organ.all.sum(organ => @egg.intake_on(organ, @egg.nights.size)))
  save(seen)
}

// The nest gets a new egg at once, so the same one can't hatch twice.
pub fn hatch() {
  dragon = Hatchling.from(@nest, @egg) else return
  saved.add_to_roost(dragon)
  discard_egg(dragon.egg)
  meet(dragon)
  sound.hatch(cracking_seconds)
}

pub fn meet(dragon: Hatchling) { show(:hatched(dragon)) }

pub fn breathe_fire() { motion.show_breath() }

pub fn visit(chosen: Nest) {
  @nest = chosen
  @egg = saved.egg_in(chosen)
  show(first_scene(@egg))

  // Nothing has moved, but a save also records which nest to open next time, and finds out whether
  // another tab has changed its egg.
  save(@egg)
}

pub action start_over() {
  skip if running

  seen = copy @egg
  if await dialog.confirm(
    "Go back to day 1?",
    detail: "This egg's rolls and nights will be lost.",
    accept: "Start again",
  ) {
    discard_egg(seen)
  }
}

// app.stet claims when this may be called.
pub fn discard_egg(seen: Egg) {
  @question = none
  rewind_to(@nest.new_egg(), seen)
}

pub action go_back(day: Int) {
  skip if running

  seen = copy @egg
  if await dialog.confirm(
    "Go back to day {day}?",
    detail: "This egg's rolls and nights from that morning on will be lost.",
    accept: "Go back",
  ) {
    discard_days_from(day, seen)
  }
}

// app.stet claims when this may be called, too.
pub fn discard_days_from(day: Int, seen: Egg) {
  rewind_to(handling.on_morning(@nest, seen, day), seen)
}

pub action try_again(dragon: Hatchling, day: Int) {
  skip if running

  claim never uses saved.add_to_roost

  // A nest holds one egg, and the player may be raising another there.
  seen = saved.egg_in(dragon.nest)
  earlier = handling.on_morning(dragon.nest, dragon.egg, day)
  if seen.is_untouched()
      or seen == earlier
      or await dialog.confirm(
        "Replace your egg in {dragon.nest.title}?",
        detail: "You're raising another egg there. Its rolls and nights will be lost.",
        accept: "Replace it",
      ) {
    replace_egg(dragon.nest, seen, earlier)
  }
}

// app.stet claims when this may be called, too.
pub fn replace_egg(chosen: Nest, seen: Egg, replacement: Egg) {
  @nest = chosen
  @egg = replacement
  @question = none
  save(seen)

  // This comes last, since the nest may have turned out to hold another tab's egg.
  show(first_scene(@egg))
}

pub fn undo() { rewind_to(handling.before_last_move(@nest, @egg), @egg) }

// Undo, Restart and going back each jump to an earlier egg, with no animation.
fn rewind_to(earlier: Egg, seen: Egg) {
  @egg = earlier
  motion.settle()
  save(seen)
}

// `seen` is the egg that the player acted on. If another tab has changed that since, its egg is
// kept in place of this one.
fn save(seen: Egg) {
  @refusal = none
  if saved.keep_egg(@nest, seen, @egg) { return drop_old_question() }
  catch_up()
  toasts.show("The egg in this nest had changed in another tab, so it's been left as it was there.")
}

// A tab that's left open shows the moves that are made in another.
task follow_other_tabs {
  restart on saved.handling_in(@nest)

  if saved.handling_in(@nest) != handling.write(@egg) { catch_up() }
}

fn catch_up() {
  @egg = saved.egg_in(@nest)
  @refusal = none
  drop_old_question()
  motion.settle()
}
