// The title, and the buttons that open the dialogs.
import icons { Icon }
import ../game
import ../saved
import ../sound
import ./help { Help }
import ./nest_picker { NestPicker }
import ./roost { Roost }

type Dialog = nests | roost | help

pub view Masthead() {
  var open: Dialog? = none

  <header class="masthead">
    <h1>"Turning the Dragon Egg"</h1>
    <div class="tools">
      <button class="ghost" data-tip="Choose a nest" on.click={@open = :nests}>
        <Icon name={icons.map}/>"Nest {Int(game.shown_nest) + 1}: {game.shown_nest.title}"
      </button>
      <button class="ghost" on.click={@open = :roost}>
        <Icon name={icons.mountain}/>"Roost ({saved.roost.size})"
      </button>
      <button class="ghost" aria-label="How to play" on.click={@open = :help}>
        <Icon name={icons.book_open}/><span class="wide-only">"How to play"</span>
      </button>
      <button
        class="ghost icon"
        aria-label={if sound.is_on { "Mute" } else { "Unmute" }}
        on.click={sound.toggle()}
      >
        <Icon name={if sound.is_on { icons.volume_2 } else { icons.volume_x }}/>
      </button>
    </div>
  </header>
  match @open {
    some(:nests) => <NestPicker on.close={@open = none}/>
    some(:roost) => <Roost on.close={@open = none}/>
    some(:help) => <Help on.close={@open = none}/>
    none => {}
  }
}
