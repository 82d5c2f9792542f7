import widgets/tooltips { Tooltips }
import ./keys
import ./views/nursery { Nursery }
import ./views/stage { Stage }

view Page() {
  <div class="page dark" on.keydown={keys.press(event)}>
    <header class="masthead">
      <h1>"Turning the Dragon Egg"</h1>
    </header>
    <main>
      <div class="stage">
        <Stage/>
      </div>
      <Nursery/>
    </main>
    <Tooltips delay={700ms}/>
  </div>
}
