// The hint under each wish. It's written out from the same figures that are proved to grant it.
import ./body { Body }
import ./nests { Nest, Wish }
import ./organs { Grade, HeatRange, Organ }

type Need = wings(HeatRange) | organ(Organ, HeatRange)

fn is_met(need: Need, body: Body) -> Bool {
  match need {
    :wings(range) => range.has(body.heat.left_wing) and range.has(body.heat.right_wing)
    :organ(organ, range) => range.has(body.heat.of(organ))
  }
}

const some_tail = Need.organ(:tail, HeatRange { least: 1, most: none })
const light_horns = Need.organ(:horns, HeatRange { least: 0, most: 6 })

fn needs(nest: Nest, wish: Wish) -> List<Need> {
  // A player who does all that a hint says gets the wish, whatever else the egg went through.
  claim every body: Body {
    if every need in result { is_met(need, body) } { wish.is_granted(body) }
  }

  has_heavy_horns = nest.wishes().has(:organ(:horns, :enormous))
  match wish {
    :gait(:fly) if has_heavy_horns => [:wings(Grade.enormous.heat_range()), some_tail]
    :gait(:fly) => [:wings(Grade.full.heat_range()), some_tail, light_horns]
    :gait(:glide) => [:wings(Grade.small.heat_range())]
    :gait(:walk) => [:wings(Grade.tiny.heat_range())]
    :organ(organ, grade) => [:organ(organ, grade.heat_range())]
  }
}

pub fn recipe(nest: Nest, wish: Wish) -> Text {
  parts = needs(nest, wish).map(need => match need {
    :wings(range) => "Both wings {range.label()}"
    :organ(organ, range) if wish is :gait(_) => "{organ.noun} {range.label()}"
    :organ(_, range) => "Needs {range.label()} heat"
  })

  // Many other bodies glide or walk too.
  if wish is :gait(:glide | :walk) { "{parts.join(", ")} will do" } else { parts.join(", ") }
}
