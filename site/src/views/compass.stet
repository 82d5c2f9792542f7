// The buttons that roll the egg. They're also a map of it, since each has the organ that faces its
// way.
import icons { Icon }
import ../game
import ../rules/organs { Organ }
import ../rules/pose { Direction }
import ./emblem { Emblem }

pub view Compass() {
  live underneath = Organ.on(game.egg.pose.down())

  <div class="compass" role="group" aria-label="Roll the egg">
    for direction in Direction.all { <RollButton direction={direction}/> }
    <div class="underneath" role="img" aria-label="{@underneath.title} underneath">
      <Emblem organ={@underneath}/>
      <small>"down"</small>
    </div>
  </div>
}

view RollButton(direction: Direction) {
  live organ = Organ.on(game.egg.pose.facing(direction))

  // A blocked way can still be pressed, so that it keeps the focus and can say what's wrong.
  <button
    class="roll-{direction.name}"
    class.blocked={game.egg.refusal(direction) is not none}
    aria-label="Roll {direction.name}"
    data-tip="Puts the {@organ.noun} underneath"
    on.click={game.roll(direction)}
  >
    <Emblem organ={@organ}/>
    <span class="arrow"><Icon name={icons.chevron_right}/></span>
  </button>
}
