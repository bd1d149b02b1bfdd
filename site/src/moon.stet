// The moon, roughly as it looks on a day of the lunar month.

const radius = 48.0
const full_circle = 6.2832

// One half of the disc is lit, and an ellipse over the middle adds to that or takes from it.
pub view Moon(day: Int) {
  live turn = (F64(day) - 0.5) / 29.5
  live bulge = (@turn * full_circle).cos()

  <svg class="moon" viewBox="-50 -50 100 100" aria-hidden="true" class.waning={@turn > 0.5}>
    <circle r={radius}/>
    <path class="lit" d="M0 -48 A48 48 0 0 1 0 48 Z"/>
    <ellipse class.lit={@bulge < 0.0} rx={(@bulge.abs() * radius).round()} ry={radius}/>
  </svg>
}
