import math { tau }
import ./medals { Medal }

pub view Rosette(medal: Medal) {
  <svg
    class="rosette rosette-{medal.name}"
    viewBox="-20 -20 40 52"
    role="img"
    aria-label={medal.label}
  >
    <path class="tails" d="M -9 6 L -14 29 L -7 26 L -2 31 L 0 8 L 2 31 L 7 26 L 14 29 L 9 6 Z"/>
    for petal in 0..12 {
      angle = F64(petal) * tau / 12.0
      <circle cx={angle.cos() * 14.0} cy={angle.sin() * 14.0} r="5"/>
    }
    <circle r="14"/>
    <circle class="middle" r="10"/>
  </svg>
}
