// The hatchling's diary, which takes the place of the controls once an egg has hatched.
import icons { Icon }
import ../game
import ../rules/diary
import ../rules/egg { days_to_hatch }
import ../rules/hatchling { Hatchling }
import ../rules/organs { Organ }
import ./emblem { Emblem }

pub view DiaryPage(dragon: Hatchling) {
  <section class="panel" aria-label="The hatchling">
    <Entries dragon={dragon} key={diary.name(dragon.egg)}/>
    <div class="farewell">
      <button on.click={game.breathe_fire()}><Icon name={icons.flame}/>"Breathe fire"</button>
      <button on.click={game.return_to_nest()}><Icon name={icons.egg}/>"Raise an egg"</button>
    </div>
  </section>
}

view Entries(dragon: Hatchling) {
  live body = dragon.body()

  <article class="diary" tabindex="0" autofocus aria-label="Diary">
    <hgroup><p>"The diary of"</p><h2>{diary.name(dragon.egg)}</h2></hgroup>
    <p class="decision">{diary.decision(@body.build())}</p>
    <ul>
      // The most striking organ comes first.
      for organ in Organ.all.sorted_by(organ => -@body.heat.of(organ)) {
        <li>
          <Emblem organ={organ}/>
          <p><b>{diary.verdict(@body, organ)}</b>" {diary.explanation(dragon.egg, organ)}"</p>
        </li>
      }
    </ul>
    <h3>"Night by night"</h3>
    <ol>
      for night in 1..=days_to_hatch { <li>{diary.entry(dragon.egg, night)}</li> }
    </ol>
  </article>
}
