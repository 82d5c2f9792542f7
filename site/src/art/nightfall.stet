// A night passing over the cave, and the heat that each organ took from it.
import browser
import math { pi }
import ../rules/egg { Egg }
import ../rules/organs { Organ }
import ./emblems
import ./paint { Pen, backdrop, glow, line, write }
import ./shapes { at, darkness, ember, flame, ramp, rgb }
import ./terrain { center_of }

// `share` goes from 0 at dusk to 1 at dawn.
pub fn depth(share: F64) -> F64 { (share * pi).sin() }

pub fn draw(pen: Pen, egg: Egg, share: F64) {
  night = egg.nights.last() else return
  dusk = rgb(0x24000e).faded(0.42 * depth(share))
  backdrop(pen, [dusk, dusk])

  center = center_of(night.place)
  fed = Organ.all.filter(organ => egg.intake_on(organ, egg.nights.size) > 0)
  if not fed.is_empty() { glow(pen, center, 150.0, ember.faded(0.6 * depth(share))) }
  pen.global_alpha = 1.0 - ramp(share, 0.75, 1.0)
  for i, organ in fed {
    spot = center + at(0.0, -64.0 - 40.0 * share - 48.0 * F64(i))
    line(pen, [spot - at(24.0, 0.0), spot + at(28.0, 0.0)], darkness.faded(0.85), 44.0)
    emblems.draw_badge(pen, organ, spot - at(24.0, 0.0), 18.0)
    write(pen, "+{egg.intake_on(organ, egg.nights.size)}", spot + at(19.0, 1.0), 26.0, flame)
  }

  pen.global_alpha = 1
}
