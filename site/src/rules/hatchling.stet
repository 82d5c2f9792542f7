// A dragon that has come out of its egg.
import ./body { Body }
import ./egg { Egg }
import ./nests { Nest }

pub type Hatchling { pub readonly nest: Nest, pub readonly egg: Egg }
  claim @egg.is_ready()

pub fn Hatchling.from(nest: Nest, egg: Egg) -> Hatchling? {
  if egg.is_ready() { Hatchling { nest, egg } } else { none }
}

pub fn Hatchling.body(self) -> Body { Body.inside(@egg) }
