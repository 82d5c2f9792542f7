// What the mother hopes for, and which of her wishes a body grants.
import icons { Icon }
import ../rules/body { Body }
import ../rules/nests { Nest, Wish }
import ../rules/recipes { recipe }

pub view Stars(earned: Int) {
  <span role="img" aria-label="{earned} of 3 wishes">
    for i in 0..3 { <Star is_earned={i < earned}/> }
  </span>
}

view Star(is_earned: Bool) {
  <span class="star" class.earned={is_earned}><Icon name={icons.star}/></span>
}

pub view Wishes(nest: Nest, body: Body) {
  <section class="wishes">
    <h2>"Its mother hopes for"</h2>
    <ul>
      for i, wish in nest.wishes() key i {
        <li class.granted={wish.is_granted(body)}>
          <Star is_earned={wish.is_granted(body)}/>
          <b>{wish.label()}</b>
          <small>{recipe(nest, wish)}</small>
          if wish.is_granted(body) { <span class="sr-only">"Granted"</span> }
        </li>
      }
    </ul>
  </section>
}
