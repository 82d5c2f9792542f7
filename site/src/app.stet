import widgets/dialog { ConfirmDialog }
import widgets/toasts { ToastList }
import widgets/tooltips { Tooltips }
import ./game
import ./keys
import ./rules/body { Body }
import ./sharing
import ./views/diary_page { DiaryPage }
import ./views/masthead { Masthead }
import ./views/nursery { Nursery }
import ./views/stage { Stage }
import ./views/wishes { Wishes }

task follow_link { sharing.greet_visitor() }

view Page() {
  <div class="page dark" on.keydown={keys.press(event)}>
    <Masthead/>
    <main>
      <div class="stage">
        <Stage/>
      </div>
      if game.scene is :hatched(dragon) {
        <DiaryPage dragon={dragon}/>
        <Wishes nest={dragon.nest} body={dragon.body()}/>
      } else {
        <Nursery/>
        <Wishes nest={game.nest} body={Body.inside(game.egg)}/>
      }
    </main>
    <ConfirmDialog/>
    <ToastList/>
    <Tooltips delay={700ms}/>
  </div>
}
