import widgets/dialog { ConfirmDialog }
import widgets/toasts { ToastList }
import widgets/tooltips { Tooltips }
import ./foresight
import ./game
import ./keys
import ./pointer
import ./rules/body { Body }
import ./saved
import ./sharing
import ./sound
import ./views/cave_map { CaveMap }
import ./views/counsel { Counsel }
import ./views/diary_page { DiaryPage }
import ./views/masthead { Masthead }
import ./views/nursery { Nursery }
import ./views/stage { Stage }
import ./views/wishes { Wishes }

// An egg is thrown away only once the player has agreed, or its dragon has gone to the roost.
claim before game.discard_egg(_) {
  dialog.confirm returned true or saved.add_to_roost returned _
}

// Going back loses days only once the player has agreed.
claim before game.discard_days_from(_, _) { dialog.confirm returned true }

// Trying again replaces an egg only once the player has agreed, unless that egg has had no roll or
// night, or is the same as the one that takes its place.
claim before game.replace_egg(_, seen, replacement) {
  dialog.confirm returned true
    or (seen.nights.is_empty() and seen.trail.is_empty())
    or seen == replacement
}

// Only an egg that's hatched here joins the roost, and so earns stars.
claim never uses saved.add_to_roost except [game.hatch]

// Only these save an egg, so no other control can lose its days by going round the claims above.
claim never uses saved.keep_egg except [
  game.roll,
  game.roll_to,
  game.rest,
  game.undo,
  game.visit,
  game.discard_egg,
  game.discard_days_from,
  game.replace_egg,
]

// Eggs and dragons are saved only by the two functions whose claims say what they leave alone.
claim never uses Storage.set except [saved.keep_egg, saved.add_to_roost, sound.toggle]

task follow_link { sharing.greet_visitor() }

view Page() {
  <div
    class="page dark"
    on.keydown={keys.press(event)}
    on.mount={pointer.listen_for_pinches()}
    on.pointerup={pointer.lift_on_page(event)}
  >
    <Masthead/>
    <main>
      <div class="stage">
        <Stage/>
      </div>
      if game.scene is :hatched(dragon) {
        <DiaryPage dragon={dragon}/>
      } else {
        <CaveMap map={game.egg.cave}/>
        <Counsel/>
        <Nursery/>
      }
      <Wishes
        nest={game.shown_nest}
        body={Body.inside(game.shown_egg)}
        history={foresight.history}
      />
    </main>
    <ConfirmDialog/>
    <ToastList/>
    <Tooltips delay={700ms}/>
  </div>
}
