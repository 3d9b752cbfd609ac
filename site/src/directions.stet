// How a fan is shown where to go and what to collect.
import ../../share/plan { Line, Stop }
import ../../share/ring { Ring, Section }
import ./merchandise { Picture, dollars }
import ./ring_map { Leg, Pin, RingMap }

pub view RouteMap(ring: Ring, seat: Section?, stops: [Stop], on.pick: Int) {
  <RingMap ring={ring} label="Your route round the concourse" seat={seat} on.pick={on.pick(value)}>
    if seat is some(start) {
      for i, stop in stops {
        <Leg
          ring={ring}
          from={if i == 0 { start } else { stops[i - 1].section }}
          to={stop.section}
          lane={i}
        />
      }
    }
    for i, stop in stops {
      <Pin
        ring={ring}
        section={stop.section}
        mark="{i + 1}"
        name={stop.stand_name}
        crowd={stops[..i].count(other => other.section == stop.section)}
      />
    }
  </RingMap>
}

// Tells the fan how to reach the stop at `index`, from their seat or from the stop before it.
pub fn way_to(ring: Ring, seat: Section, stops: [Stop], index: Int) -> Text {
  from = if index == 0 { seat } else { stops[index - 1].section }
  to = stops[index].section
  steps = ring.steps(from, to)
  if steps == 0 {
    return if index == 0 { "Right behind your section, {to}" } else { "Also behind section {to}" }
  }

  length = steps.abs().with_noun("section", "sections")
  start = if index == 0 { "your seat" } else { "the first stand" }
  "Section {to} · {length} from {start}, toward {ring.next_toward(from, to)}"
}

pub view StopHeading(number: Int?, name: Str, way: Str, children: view()) {
  <div class="stop-heading">
    if number is some(it) { <span class="marker">"{it}"</span> }
    <div><h3>{name}</h3><p class="way">{way}</p></div>
    children()
  </div>
}

pub view Lines(lines: [Line]) {
  <ul class="lines">
    for line in lines {
      <li>
        <Picture kind={line.kind} color={line.color}/>
        <span class="what">"{line.quantity} × {line.label()}"</span>
        <span class="number">{dollars(line.amount())}</span>
      </li>
    }
  </ul>
}
