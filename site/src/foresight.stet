// What the mother foresees for the egg or the dragon that's showing. A worker finds it, so that
// play never waits. Each answer is filed under the morning that it's about, so that it can't be
// taken for another egg's.
import worker
import ./game
import ./rules/egg { Egg }
import ./rules/guidance
import ./rules/handling
import ./rules/nests { Nest }
import ./rules/outlook { Outlook, outlooks }
import ./rules/routing { Route }

// No roll changes an outlook, so a morning's holds all day.
data Morning { nest: Nest, day: Int, moves: Text }

fn mornings_of(nest: Nest, egg: Egg) -> List<Morning> {
  moves = handling.mornings(handling.write(egg))
  List.filled_by(moves.size, i => Morning { nest, day: i + 1, moves: moves[i] })
}

live mornings = mornings_of(game.shown_nest, game.shown_egg)

var known = Map<Morning, Outlook>()

// The outlook on each morning from the first, as far as it's known. A wish that's lost stays lost,
// so what this tells is true today even while it stops short.
pub live history = {
  known_days = @mornings.find_where(morning => not @known.has(morning)) else @mornings.size
  @mornings[..known_days].map(morning => @known[morning])
}

// None until today's answer has come.
pub live best = @history.get(@mornings.size - 1)?.best

task look_ahead {
  restart on @mornings

  missing = @mornings.filter(morning => not @known.has(morning))
  nest = missing.first()?.nest else return
  eggs = missing.map(morning => handling.on_morning(nest, game.shown_egg, morning.day))

  // If the worker's script can't be loaded, a short stall is better than no answer.
  found = await worker.run(() => outlooks(nest, eggs)) else outlooks(nest, eggs)
  for i, morning in missing { @known[morning] = found[i] }
}

// A press needn't wait for today's outlook. If that turns out to be hopeless, she says nothing.
pub live can_ask = not game.egg.is_ready() and @history.last()?.best != 0

pub fn ask() {
  if @can_ask { game.ask_mother() }
}

pub live is_advising = game.has_asked and @can_ask

live asked_about: Morning? = if game.has_asked {
  mornings_of(game.nest, game.egg).last()
} else {
  none
}

var havens: (Morning, List<Egg>)? = none

task find_havens {
  restart on @asked_about

  morning = @asked_about else return
  (nest, egg) = (morning.nest, handling.on_morning(morning.nest, game.egg, morning.day))
  found = await worker.run(() => guidance.havens(nest, egg)) else guidance.havens(nest, egg)
  @havens = (morning, found)
}

// Her route from where the egg lies now, if she's been asked and has found it.
pub live advice = route_from_here()

fn route_from_here() -> Route? {
  (morning, found) = try @havens
  if morning != @asked_about or (try @best) == 0 { return none }
  guidance.route_to_nearest(game.egg, found)
}
