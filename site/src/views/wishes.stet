// What the mother hopes for, which of her wishes a body grants, and which are out of reach.
import icons { Icon }
import ../rules/body { Body }
import ../rules/nests { Nest, Wish }
import ../rules/outlook { Outlook, night_that_lost }
import ../rules/recipes { recipe }

pub view Stars(earned: Int) {
  <span role="img" aria-label="{earned} of 3 wishes">
    for i in 0..3 { <Star is_earned={i < earned}/> }
  </span>
}

view Star(is_earned: Bool) {
  <span class="star" class.earned={is_earned}><Icon name={icons.star}/></span>
}

pub view Wishes(nest: Nest, body: Body, history: [Outlook]) {
  <section class="wishes">
    <h2>"Its mother hopes for"</h2>
    <ul>
      for i, wish in nest.wishes() key i {
        lost_on = night_that_lost(history, wish)
        <li class.granted={wish.is_granted(body)} class.lost={lost_on is not none}>
          <Star is_earned={wish.is_granted(body)}/>
          <b>{wish.label()}</b>
          <small>{recipe(nest, wish)}</small>
          if lost_on is some(night) { <em>"Out of reach since night {night}"</em> }
          if wish.is_granted(body) { <span class="sr-only">"Granted"</span> }
        </li>
      }
    </ul>
  </section>
}
