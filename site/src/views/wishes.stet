// What the mother hopes for, and which of her wishes a body grants.
import icons { Icon }
import ../rules/body { Body }
import ../rules/nests { Nest, Wish }

fn recipe(nest: Nest, wish: Wish) -> Text {
  has_heavy_horns = nest.wishes().has(:organ(:horns, :enormous))
  match wish {
    :gait(:fly) if has_heavy_horns => "Both wings 7+, tail 1+"
    :gait(:fly) => "Both wings 4–6, tail 1+"
    :gait(:glide) => "Two small wings will do"
    :gait(:walk) => "Keep a wing cold"
    :organ(_, grade) => "Needs {grade.heat_range()} heat"
  }
}

pub view Stars(earned: Int) {
  <span role="img" aria-label="{earned} of 3 wishes">
    for i in 0..3 { <Star is_earned={i < earned}/> }
  </span>
}

view Star(is_earned: Bool) {
  <span class="star" class.earned={is_earned}><Icon name={icons.star}/></span>
}

pub view Wishes(nest: Nest, body: Body) {
  <section class="wishes">
    <h2>"Its mother hopes for"</h2>
    <ul>
      for i, wish in nest.wishes() key i {
        <li class.granted={wish.is_granted(body)}>
          <Star is_earned={wish.is_granted(body)}/>
          <b>{wish.label()}</b>
          <small>{recipe(nest, wish)}</small>
          if wish.is_granted(body) { <span class="sr-only">"Granted"</span> }
        </li>
      }
    </ul>
  </section>
}
