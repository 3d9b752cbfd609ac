// The stadium from above, with the first section at the top. Screens draw their own pins on it.
import ../../share/ring { Ring, Section }

const field_radius = 44.0
const seats_radius = 77.0
const concourse_radius = 90.0

// `position` is a section's number, or a fraction of the way to the next.
fn point(ring: Ring, position: F64, radius: F64) -> (F64, F64) {
  angle = (position - F64(ring.first)) / F64(ring.size()) * 6.283185307
  (radius * angle.sin(), -radius * angle.cos())
}

fn path_point(ring: Ring, position: F64, radius: F64) -> Text {
  (x, y) = point(ring, position, radius)
  "{x.to_fixed(1)} {y.to_fixed(1)}"
}

// The part of a path that follows the ring from one position to another, up to half way round.
fn arc(ring: Ring, from: F64, to: F64, radius: F64) -> Text {
  sweep = if to > from { 1 } else { 0 }
  "{path_point(ring, from, radius)} A {radius} {radius} 0 0 {sweep} {path_point(ring, to, radius)}"
}

fn wedge(ring: Ring, section: Int) -> Text {
  (start, end) = (F64(section) - 0.5, F64(section) + 0.5)
  "M {arc(ring, start, end, seats_radius)} L {arc(ring, end, start, field_radius)} Z"
}

// A click on a section is only a shortcut, so a screen that takes one also needs a field.
pub view RingMap(ring: Ring, label: Str, seat: Int? = none, on.pick: Int, children: view()) {
  <svg class="ring-map" viewBox="-104 -104 208 208" role="img" aria-label={label}>
    <circle class="concourse" r={concourse_radius}/>
    <Pitch/>
    for section in ring.first..=ring.last {
      <g
        role="presentation"
        class="section"
        class.seat={seat == section}
        on.click={on.pick(section)}
      >
        <path d={wedge(ring, section)}/>

        // A large ring only has room for some of its numbers.
        if (section - ring.first) % ring.size().ceil_div(40) == 0 {
          (x, y) = point(ring, F64(section), seats_radius - 8.0)
          <text x={x.to_fixed(1)} y={y.to_fixed(1)}>"{section}"</text>
        }
      </g>
    }
    children()
  </svg>
}

view Pitch() {
  <g class="pitch">
    <circle r={field_radius - 2.0}/>
    <path d="M-31 -20h62v40h-62zM0 -20v40M-31 -9h9v18h-9M31 -9h-9v18h9"/>
    <circle r="6"/>
  </g>
}

// A stand on the concourse. `crowd` is how many pins are already behind the same section, so that
// this one can go beside them.
pub view Pin(
  ring: Ring,
  section: Int,
  mark: Str,
  name: Str,
  crowd: Int = 0,
  is_faint: Bool = false,
) {
  live at = point(ring, F64(section) + F64(crowd * ring.size()) / 50.0, concourse_radius)

  <g
    class="pin"
    class.faint={is_faint}
    transform="translate({@at.0.to_fixed(1)} {@at.1.to_fixed(1)})"
  >
    <title>{name}</title>
    <circle r="7.5"/>
    <text>{mark}</text>
  </g>
}

// One part of a walk. Each has its own lane, since the second may double back over the first.
pub view Leg(ring: Ring, from: Section, to: Section, lane: Int) {
  live end = F64(from + ring.steps(from, to))
  live radius = concourse_radius - 3.0 + 6.0 * F64(lane)

  <path class="leg" class.onward={lane > 0} d="M {arc(ring, F64(from), @end, @radius)}"/>
}
