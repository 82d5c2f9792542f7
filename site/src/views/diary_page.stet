// The hatchling's diary, which takes the place of the controls once an egg has hatched.
import icons { Icon }
import ../foresight
import ../game
import ../rules/diary
import ../rules/egg { days_to_hatch }
import ../rules/hatchling { Hatchling }
import ../rules/organs { Organ }
import ../rules/outlook { day_to_go_back_to }
import ../saved
import ../sharing
import ./emblem { Emblem }
import ../rules/nests { Nest }

pub view DiaryPage(dragon: Hatchling) {
  <section class="panel" aria-label="The hatchling">
    <Entries dragon={dragon} key={dragon.code()}/>
    <div class="farewell">
      <button on.click={game.breathe_fire()}><Icon name={icons.flame}/>"Breathe fire"</button>
      <button on.click={sharing.copy_link(dragon)}><Icon name={icons.link}/>"Copy a link"</button>
      <button on.click={game.visit(game.nest)}>
        <Icon name={icons.egg}/>
        if game.egg.is_untouched() { "Raise an egg" } else { "Back to my egg" }
      </button>
      if Nest.all.get(Int(dragon.nest) + 1) is some(next) and saved.stars(dragon.nest) > 0 {
        <button class="primary" on.click={game.visit(next)}>
          "Next nest"<Icon name={icons.arrow_right}/>
        </button>
      }
      if day_to_go_back_to(foresight.history) is some(day) {
        <button
          class="again"
          data-tip="When all three wishes could still come true"
          on.click={game.try_again(dragon, day)}
        >
          <Icon name={icons.history}/>"Try again from day {day}"
        </button>
      }
    </div>
  </section>
}

view Entries(dragon: Hatchling) {
  live body = dragon.body()

  <article class="diary" tabindex="0" aria-label="Diary">
    // Focusing the whole diary would scroll a phone away from the hatching.
    <hgroup><p>"The diary of"</p><h2 tabindex="-1" autofocus>{diary.name(dragon.egg)}</h2></hgroup>
    <p class="decision">{diary.decision(@body.build())}</p>
    <ul>
      // The most striking organ comes first.
      for organ in Organ.all.sorted_by(organ => -@body.heat.of(organ)) {
        <li>
          <Emblem organ={organ}/>
          <p><b>{diary.verdict(@body, organ)}</b>" {diary.explanation(dragon.egg, organ)}"</p>
        </li>
      }
    </ul>
    <h3>"Night by night"</h3>
    <ol>
      for night in 1..=days_to_hatch { <li>{diary.entry(dragon.egg, night)}</li> }
    </ol>
  </article>
}
