// What's kept in the browser: the egg in each nest, and the roost of dragons that have hatched.
import json { Json }
import storage
import ./rules/egg { Egg }
import ./rules/handling
import ./rules/hatchling { Hatchling }
import ./rules/nests { Nest }

data Progress {
  nest: Text = "",
  // Each egg's handling, by the name of its nest.
  eggs: Map<Text, Text> = Map(),
  // Each hatchling's code, from the oldest to the newest.
  roost: List<Text> = [],
}

Progress is Json

live progress = storage.slot("dragon-egg", Progress {})
live codes = @progress.value.roost

pub live roost = @codes.reversed().filter_map(code => Hatchling.from_code(code))

pub fn latest_nest() -> Nest { Nest.from_name(@progress.value.nest) else :hollow }

pub fn handling_in(nest: Nest) -> Text { @progress.value.eggs.get(nest.name) else "" }

// If what's saved breaks the rules, the nest gets a new egg.
pub fn egg_in(nest: Nest) -> Egg { handling.replay(nest, handling_in(nest)) else nest.new_egg() }

pub fn keep_egg(nest: Nest, egg: Egg) {
  @progress.change(it => {
    it.nest = nest.name
    it.eggs[nest.name] = handling.write(egg)
  })
}

pub fn add_to_roost(dragon: Hatchling) {
  code = dragon.code()
  @progress.change(it => if not it.roost.has(code) { it.roost.push(code) })
}

// The most wishes that any one dragon from a nest has granted.
pub fn stars(nest: Nest) -> Int {
  brood = @roost.filter(dragon => dragon.nest == nest)
  brood.map(dragon => nest.wishes_granted(dragon.body())).max() else 0
}
