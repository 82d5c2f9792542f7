import widgets/tooltips { Tooltips }
import ./game
import ./keys
import ./rules/body { Body }
import ./views/diary_page { DiaryPage }
import ./views/nursery { Nursery }
import ./views/stage { Stage }
import ./views/wishes { Wishes }

view Page() {
  <div class="page dark" on.keydown={keys.press(event)}>
    <header class="masthead">
      <h1>"Turning the Dragon Egg"</h1>
    </header>
    <main>
      <div class="stage">
        <Stage/>
      </div>
      if game.scene is :hatched(dragon) {
        <DiaryPage dragon={dragon}/>
        <Wishes nest={dragon.nest} body={dragon.body()}/>
      } else {
        <Nursery/>
        <Wishes nest={game.nest} body={Body.inside(game.egg)}/>
      }
    </main>
    <Tooltips delay={700ms}/>
  </div>
}
