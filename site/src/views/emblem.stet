import ../art/emblems
import ../rules/organs { Organ }

pub view Emblem(organ: Organ) {
  live color = emblems.color_of(organ)

  <svg class="emblem" viewBox="-16 -16 32 32" aria-hidden="true">
    <circle r="16" fill="rgb({@color.red} {@color.green} {@color.blue})"/>
    <path d={emblems.sign_of(organ)} fill="#24161f"/>
  </svg>
}
