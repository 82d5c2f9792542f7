// Links that show a dragon to a friend.
import browser
import router
import widgets/toasts
import ./game
import ./rules/hatchling { Hatchling }
import ./saved

pub action copy_link(dragon: Hatchling) {
  skip if running

  link = "{window.location.origin}{window.location.pathname}?dragon={dragon.code()}"
  if await Clipboard.write(link) {
    toasts.show("Copied a link that hatches this dragon.", kind: :success)
  } else {
    toasts.show("This browser wouldn't copy the link. It is {link}", duration: 0s)
  }
}

// A friend's dragon is only a visitor. It doesn't join the roost, or disturb the player's egg.
pub fn greet_visitor() {
  claim saved.keep_egg never called and saved.add_to_roost never called

  code = router.query("dragon") else return
  router.replace("?")
  if Hatchling.from_code(code) is some(dragon) {
    game.meet(dragon)
  } else {
    toasts.show("That link has no dragon in it. Part of it may be missing.", kind: :warning)
  }
}
