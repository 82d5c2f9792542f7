// A dragon that has come out of its egg.
import ./body { Body }
import ./egg { Egg }
import ./handling
import ./nests { Nest }

pub type Hatchling { pub readonly nest: Nest, pub readonly egg: Egg }
  claim @egg.is_ready()

pub fn Hatchling.from(nest: Nest, egg: Egg) -> Hatchling? {
  if egg.is_ready() { Hatchling { nest, egg } } else { none }
}

pub fn Hatchling.body(self) -> Body { Body.inside(@egg) }

// All that's needed to hatch the same dragon again, such as "E----------hollow". The nest comes
// last, since a chat app may drop the dashes from the end of a link.
pub fn Hatchling.code(self) -> Text { "{handling.write(@egg)}{@nest.name}" }

pub fn Hatchling.from_code(code: Str) -> Hatchling? {
  (moves, name) = code.cut_last('-')
  nest = try Nest.from_name(try name)
  Hatchling.from(nest, try handling.replay(nest, "{moves}-"))
}

expect Hatchling.from_code("SE----------ledge")?.code() == "SE----------ledge"
expect Hatchling.from_code("SE---------ledge") is none
expect Hatchling.from_code("----------moon") is none
