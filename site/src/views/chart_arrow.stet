// One load on the timeline. It's thicker for more head, and clicking it takes the trail there.
import ../bounds { Bounds }
import ../calendar { day_text }
import ../explorer
import ../reasons { verdict }
import ../timeline { Arrow }
import ../upstream { Standing }
import ../workspace { name_of }

const tip_length = 9

pub view ChartArrow(arrow: Arrow, standing: Standing) {
  // The bounds follow the position alone, so they aren't worked out again when the arrow moves.
  live position = arrow.position
  live bounds = workspace.bounds_of(@position)

  head = workspace.ledger.loads[arrow.position].head
  neck_y = arrow.to_y + (if arrow.to_y < arrow.from_y { tip_length } else { -tip_length })
  shaft = "M0 {arrow.from_y}Q{arrow.bow} {(arrow.from_y + neck_y) / 2} 0 {neck_y}"

  <Mark class="arrow" arrow={arrow} bounds={@bounds} standing={standing}>
    <path class="halo" d={shaft}/>
    <path class="shaft" d={shaft} stroke-width={(F64(head).sqrt() / 2.8).clamp(1.5, 6.0)}/>
    <circle class="end" cy={arrow.from_y} r="4"/>
    <path class="end tip" d="M0 {arrow.to_y}L-6 {neck_y}H6z"/>
  </Mark>
}

pub view ArrowLabel(arrow: Arrow, standing: Standing) {
  y = arrow.label_y else return
  x = arrow.offset_at(y)
  bounds = workspace.bounds_of(arrow.position)
  text = standing.fault.map(fault => "{fault}") else bounds.share()

  half_width = text.char_count() * 3 + 5

  <Mark class="arrow-label" arrow={arrow} bounds={bounds} standing={standing}>
    <rect class="pill" x={x - half_width} y={y - 8} width={half_width * 2} height="16" rx="8"/>
    <text x={x} y={y + 4}>{text}</text>
  </Mark>
}

// This is a shortcut for the pointer. The finding panel has a button for each step.
view Mark(arrow: Arrow, bounds: Bounds, standing: Standing, children: view(), ...g) {
  load = workspace.ledger.loads[arrow.position]
  about = if standing.fault is some(fault) {
    "It came {fault} to reach this buyer."
  } else {
    verdict(bounds)
  }

  <g
    role="presentation"
    class="mark is-{bounds.link().name} {standing.name}"
    class.missed={standing.fault is not none}
    data-load={load.id}
    data-tip="{load.id}: {name_of(load.from)} → {name_of(load.to)}, {day_text(load.day)}. {about}"
    transform="translate({arrow.x} 0)"
    on.click={explorer.go_to(arrow.position)}
    ...
  >
    children()
  </g>
}
