// What the mother has to say about an egg that hasn't hatched.
import ../foresight

fn outlook_line(best: Int) -> Text {
  if best == 0 { return "No wish can come true now." }
  "{best.with_noun("wish", "wishes")} can still come true."
}

pub view Counsel() {
  <section class="counsel" aria-label="The mother">
    <OutlookLine/>
  </section>
}

// The line gives way after every night, until the new answer comes. A screen reader would then hear
// it each time, so it isn't announced itself, and a hidden line has just the changes.
view OutlookLine() {
  var last_told: Int? = none
  var news = ""

  task tell_changes {
    restart on foresight.best

    @news = ""
    best = foresight.best else return
    if best != @last_told { @news = outlook_line(best) }
    @last_told = best
  }

  if foresight.best is some(best) {
    <p class="outlook">{outlook_line(best)}</p>
  } else {
    <p class="outlook waiting">"Its mother is looking ahead…"</p>
  }
  <p class="news sr-only" role="status">{@news}</p>
}
