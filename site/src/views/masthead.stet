// The title, and the buttons that open the dialogs.
import icons { Icon }
import ../game
import ../saved
import ./nest_picker { NestPicker }
import ./roost { Roost }

type Dialog = nests | roost

pub view Masthead() {
  var open: Dialog? = none

  <header class="masthead">
    <h1>"Turning the Dragon Egg"</h1>
    <div class="tools">
      <button class="ghost" data-tip="Choose a nest" on.click={@open = :nests}>
        <Icon name={icons.map}/>"Nest {Int(game.nest) + 1}: {game.nest.title}"
      </button>
      <button class="ghost" on.click={@open = :roost}>
        <Icon name={icons.mountain}/>"Roost ({saved.roost.size})"
      </button>
    </div>
  </header>
  match @open {
    some(:nests) => <NestPicker on.close={@open = none}/>
    some(:roost) => <Roost on.close={@open = none}/>
    none => {}
  }
}
