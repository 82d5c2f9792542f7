// What the mother has to say about an egg that hasn't hatched.
import icons { Icon }
import ../foresight
import ../game
import ../rules/guidance
import ../rules/outlook { day_to_go_back_to }

fn outlook_line(best: Int) -> Text {
  if best == 0 { return "No wish can come true now." }
  "{best.with_noun("wish", "wishes")} can still come true."
}

pub view Counsel() {
  <section class="counsel" aria-label="The mother">
    <div class="tidings">
      <OutlookLine/>
      <p class="words" role="status">
        if foresight.advice is some(route) {
          {guidance.in_words(route)}
        } else if foresight.is_advising {
          <span class="waiting" aria-hidden="true">"She's thinking…"</span>
        }
      </p>
    </div>
    <div class="offers">
      <button
        disabled={not foresight.can_ask}
        data-tip="Hear today's route"
        data-tip-keys="M"
        on.click={foresight.ask()}
      >
        <Icon name={icons.message_circle}/>"Ask the mother"
      </button>
      if day_to_go_back_to(foresight.history) is some(day) {
        <button data-tip="When all three wishes could still come true" on.click={game.go_back(day)}>
          <Icon name={icons.history}/>"Back to day {day}"
        </button>
      }
    </div>
  </section>
}

// The line gives way after every night, until the new answer comes. A screen reader would then hear
// it each time, so it isn't announced itself, and a hidden line has just the changes.
view OutlookLine() {
  var last_told: Int? = none
  var news = ""

  task tell_changes {
    restart on foresight.best

    @news = ""
    best = foresight.best else return
    if best != @last_told { @news = outlook_line(best) }
    @last_told = best
  }

  if foresight.best is some(best) {
    <p class="outlook">{outlook_line(best)}</p>
  } else {
    <p class="outlook waiting">"Its mother is looking ahead…"</p>
  }
  <p class="news sr-only" role="status">{@news}</p>
}
