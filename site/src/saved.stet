// What's kept in the browser: the egg in each nest, and the roost of dragons that have hatched.
import json { Json }
import storage
import ./rules/egg { Egg }
import ./rules/handling
import ./rules/hatchling { Hatchling }
import ./rules/nests { Nest }

data Progress {
  nest: Text = "",
  // Each egg's handling, by the name of its nest.
  eggs: Map<Text, Text> = Map(),
  // Each hatchling's code, from the oldest to the newest.
  roost: List<Text> = [],
}

Progress is Json

// If what's saved breaks the rules, the nest gets a new egg.
fn Progress.egg_in(self, nest: Nest) -> Egg {
  handling.replay(nest, @eggs.get(nest.name) else "") else nest.new_egg()
}

// `seen` is the egg that the player had in front of them when they chose to change it.
fn Progress.keep_egg(edit self, nest: Nest, seen: Egg, egg: Egg) -> Bool {
  // Nobody loses an egg that they weren't looking at, and nothing else stops a save.
  claim result == ((old self).egg_in(nest) == seen)
  claim if result { @eggs.get(nest.name) == handling.write(egg) } else { @eggs == old @eggs }
  claim every name, moves in old @eggs { name == nest.name or @eggs.get(name) == moves }
  claim @roost == old @roost

  @nest = nest.name
  if @egg_in(nest) != seen { return false }
  @eggs[nest.name] = handling.write(egg)
  true
}

fn Progress.add_to_roost(edit self, code: Str) {
  // The dragon lives there afterward, just once, and no other dragon or egg makes way for it.
  claim @roost == if (old @roost).has(code) { old @roost } else { old @roost + [code] }
  claim @eggs == old @eggs

  if not @roost.has(code) { @roost.push(code) }
}

live progress = storage.slot("dragon-egg", Progress {})
live codes = @progress.value.roost

pub live roost = @codes.reversed().filter_map(code => Hatchling.from_code(code))

pub fn latest_nest() -> Nest { Nest.from_name(@progress.value.nest) else :hollow }

pub fn handling_in(nest: Nest) -> Text { @progress.value.eggs.get(nest.name) else "" }

pub fn egg_in(nest: Nest) -> Egg { @progress.value.egg_in(nest) }

// Returns false if another tab has changed the nest's egg since it was `seen`.
pub fn keep_egg(nest: Nest, seen: Egg, egg: Egg) -> Bool {
  @progress.change(it => it.keep_egg(nest, seen, egg))
}

pub fn add_to_roost(dragon: Hatchling) {
  code = dragon.code()
  @progress.change(it => it.add_to_roost(code))
}

// The most wishes that any one dragon from a nest has granted.
pub fn stars(nest: Nest) -> Int {
  brood = @roost.filter(dragon => dragon.nest == nest)
  brood.map(dragon => nest.wishes_granted(dragon.body())).max() else 0
}
