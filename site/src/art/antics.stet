// How a hatchling moves: it stretches its wings, and then flies, glides or walks.
import math { pi }
import ../rules/body { Body }
import ./dragon { Stance, size_of }
import ./shapes { Point, at, mix, ramp }

pub const nest = at(480.0, 630.0)

// A glider climbs these two rocks, and jumps off the second.
pub const low_rock = at(270.0, 520.0)
pub const high_rock = at(150.0, 370.0)

const stretching_seconds = 3.0

pub data Antic { feet: Point, lean: F64 = 0.0, scale: F64 = 1.0, stance: Stance }

pub fn at_age(body: Body, age: F64) -> Antic {
  if age < stretching_seconds { return stretch(age) }
  time = age - stretching_seconds
  var antic = match body.gait() {
    :fly => fly(time)
    :glide => glide(body, time)
    :walk => waddle(body, nest + at(90.0 * (time * 0.5).sin(), 0.0), time)
  }

  // It eases out of the stretch, and steps back from the viewer to give itself room.
  (start, share) = (stretch(stretching_seconds), ramp(time, 0.0, 1.0))
  antic.scale = mix(start.scale, if body.gait() == :walk { 1.15 } else { 1.0 }, share)
  antic.lean *= share
  antic.stance.wing_droop = mix(start.stance.wing_droop, antic.stance.wing_droop, share)
  antic
}

fn stretch(age: F64) -> Antic {
  unfurled = ramp(age, 0.5, 1.6)
  stance = Stance {
    wing_spread: mix(0.25, 1.0, unfurled),
    wing_droop: mix(0.7, 0.12 * (age * 5.0).sin(), unfurled),
    head_tilt: 0.2 * (2.0 * pi * age / stretching_seconds).sin(),
  }

  Antic { feet: nest, scale: mix(0.9, 1.45, ramp(age, 0.0, 0.5)), stance }
}

fn fly(time: F64) -> Antic {
  beat = (time * 8.0).sin()
  circuit = at(480.0 + 180.0 * (time * 0.6).sin(), 380.0 + 60.0 * (time * 1.2).sin() - 9.0 * beat)
  stance = Stance { wing_droop: 0.1 + 0.5 * beat, tail_angle: mix(0.25, 1.1, ramp(time, 0.5, 2.0)) }
  Antic {
    feet: nest.toward(circuit, ramp(time, 0.3, 2.0)),
    lean: 0.25 * (time * 0.6).cos(),
    stance,
  }
}

fn glide(body: Body, seconds: F64) -> Antic {
  (foot_of_rocks, landing) = (at(380.0, nest.y), at(690.0, nest.y))
  time = seconds.floor_mod(9.0)
  if time < 1.0 {
    return waddle(body, nest.toward(foot_of_rocks, time), seconds)
  }

  if time < 1.7 { return hop(foot_of_rocks, low_rock, ramp(time, 1.0, 1.6)) }
  if time < 2.8 { return hop(low_rock, high_rock, ramp(time, 1.7, 2.4)) }
  if time >= 6.2 {
    return waddle(body, landing.toward(nest, (time - 6.2) / 2.8), seconds)
  }

  share = (time - 2.8) / 3.4
  arc = (share * pi).sin()
  feet = high_rock.toward(landing, share) - at(0.0, 70.0 * arc)
  Antic { feet, lean: (0.25 + 0.06 * (time * 5.0).sin()) * arc, stance: Stance {} }
}

fn hop(from: Point, to: Point, share: F64) -> Antic {
  arc = (share * pi).sin()
  Antic {
    feet: from.toward(to, share) - at(0.0, 80.0 * arc),
    stance: Stance { wing_droop: 0.5 * arc },
  }
}

// A heavy wing pulls the dragon over to its side.
fn waddle(body: Body, feet: Point, time: F64) -> Antic {
  stride = (time * 7.0).sin()
  imbalance = size_of(body, :left_wing) - size_of(body, :right_wing)
  stance = Stance { stride, wing_droop: 0.2, head_tilt: -0.12 * imbalance - 0.05 * stride }
  Antic { feet: feet - at(0.0, 4.0 * stride.abs()), lean: 0.09 * imbalance - 0.06 * stride, stance }
}
