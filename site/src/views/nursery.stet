// The panel beside the cave: what day it is, what tonight will bring, and the controls.
import icons { Icon }
import ../game
import ../rules/egg { Egg, Refusal, days_to_hatch }
import ../rules/handling
import ../rules/organs { Organ }
import ../rules/wording { listed }
import ./calendar { Calendar }
import ./compass { Compass }

table apology(refusal: Refusal) -> Str {
  :rock           => "There's rock in the way."
  :lava           => "Not even a dragon's egg can lie in lava."
  :out_of_rolls   => "That's too far for today. Rest, or roll back the way you came."
  :ready_to_hatch => "The egg is too close to hatching to be moved."
}

fn forecast(egg: Egg) -> Text {
  if egg.is_ready() { return "Something is tapping on the shell." }
  is_asleep = egg.cave.at(egg.place).sleeps_on(egg.day())
  if is_asleep { "This geyser sleeps tonight. {heat_tonight(egg)}" } else { heat_tonight(egg) }
}

fn heat_tonight(egg: Egg) -> Text {
  fed = Organ.all.filter(organ => egg.intake_tonight(organ) > 0)
  gains = fed.map(organ => "{egg.intake_tonight(organ)} heat for the {organ.noun}")
  if not gains.is_empty() { return "Tonight: {listed(gains)}." }

  warmed = Organ.all.filter(organ => egg.tonight().heat_on(organ.side) > 0)
  if warmed.is_empty() {
    return "It's cold here. Find a vent, with a forming organ underneath."
  }

  "It's warm here, but today isn't a growth day for the {warmed.map(organ => "{organ.noun}").join(" or ")}."
}

fn undo_label(egg: Egg) -> Str {
  match handling.last_move(handling.write(egg)) {
    some(:roll) => "Undo roll"
    some(:night) => "Undo night"
    none => "Undo"
  }
}

const welcome =
  "Each organ grows on its own side of the egg. Roll that side onto a vent while it's forming."

live is_held = game.scene == :candling

live message: Text = if game.refusal is some(refusal) {
  apology(refusal)
} else if @is_held and game.egg.is_untouched() {
  welcome
} else {
  forecast(game.egg)
}

pub view Nursery() {
  <section class="panel" aria-label="The egg">
    <header>
      if game.egg.is_ready() {
        <h2>"Hatching day"</h2>
      } else {
        <h2>"Day {game.egg.day()} of {days_to_hatch}"</h2>
        <p class="rolls">"{game.egg.rolls_left().with_noun("roll", "rolls")} left"</p>
      }
    </header>
    <Controls/>
    <Calendar/>
    <p class="advice"><Icon name={icons.lightbulb}/>{game.nest.advice}</p>
  </section>
}

view Controls() {
  <div class="controls">
    <Compass/>
    <div class="actions">
      if game.egg.is_ready() {
        <button class="primary" autofocus on.click={game.hatch()}>
          <Icon name={icons.sparkles}/>"Hatch the egg"
        </button>
      } else {
        <RestButton/>
      }
      <button
        class.primary={@is_held}
        data-tip="See what's forming inside"
        data-tip-keys="H"
        on.click={game.toggle_candling()}
      >
        if @is_held {
          <Icon name={icons.egg}/> "Set the egg down"
        } else {
          <Icon name={icons.eye}/> "Hold to the lava"
        }
      </button>
      <button
        class="half"
        disabled={game.egg.is_untouched()}
        data-tip="Take back a roll or a night"
        data-tip-keys="Z"
        on.click={game.undo()}
      >
        <Icon name={icons.undo_2}/>{undo_label(game.egg)}
      </button>
      <button class="half" disabled={game.egg.is_untouched()} on.click={game.start_over()}>
        "Restart"
      </button>
    </div>
    <p class="forecast" role="status" class.refused={game.refusal is not none}>{@message}</p>
  </div>
}

view RestButton() {
  <button
    class.primary={not @is_held}
    disabled={@is_held}
    data-tip="End the day"
    data-tip-keys="R"
    on.click={game.rest()}
  >
    <Icon name={icons.moon}/>"Rest for the night"
  </button>
}
