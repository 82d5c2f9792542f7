// The title, and the buttons that open the dialogs.
import icons { Icon }
import ../game
import ./nest_picker { NestPicker }

type Dialog = nests

pub view Masthead() {
  var open: Dialog? = none

  <header class="masthead">
    <h1>"Turning the Dragon Egg"</h1>
    <div class="tools">
      <button class="ghost" data-tip="Choose a nest" on.click={@open = :nests}>
        <Icon name={icons.map}/>"Nest {Int(game.nest) + 1}: {game.nest.title}"
      </button>
    </div>
  </header>
  match @open {
    some(:nests) => <NestPicker on.close={@open = none}/>
    none => {}
  }
}
