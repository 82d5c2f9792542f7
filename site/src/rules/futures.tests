// A slow, plain way to see an egg's future, which tries every move on the real egg. It shares
// nothing with the search.
import ./body { Body }
import ./cave
import ./egg { Egg }
import ./pose { Direction }

// Every body that can still hatch from an egg.
pub fn every_body(start: Egg) -> List<Body> {
  var eggs: List<Egg> = [start], bodies = Set<Body>()
  var seen = Set<(Int, Body, cave.Place, pose.Pose, List<Direction>)>()
  while eggs.pop() is some(egg) {
    body = Body.inside(egg)
    if egg.is_ready() {
      bodies.add(body)
      continue
    }

    state = (egg.day(), body, egg.place, egg.pose, egg.trail)
    if seen.has(state) { continue }
    seen.add(state)
    eggs.extend(Direction.all.filter_map(way => egg.rolled(way)))
    eggs.push(egg.rested() else panic("the egg isn't ready"))
  }

  bodies.keys()
}
