import widgets/tooltips { Tooltips }
import ./game
import ./keys
import ./rules/body { Body }
import ./views/nursery { Nursery }
import ./views/stage { Stage }
import ./views/wishes { Wishes }

view Page() {
  <div class="page dark" on.keydown={keys.press(event)}>
    <header class="masthead">
      <h1>"Turning the Dragon Egg"</h1>
    </header>
    <main>
      <div class="stage">
        <Stage/>
      </div>
      <Nursery/>
      <Wishes nest={game.nest} body={Body.inside(game.egg)}/>
    </main>
    <Tooltips delay={700ms}/>
  </div>
}
