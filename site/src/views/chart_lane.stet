// One site on the timeline. A ranch is a strip of forest, which turns to stumps on its
// clearing's first day.
import ../axis { Axis }
import ../calendar { Day }
import ../ledger { Site }
import ../timeline { Lane }
import ../upstream { Gap }
import ../workspace

const longest_name = 18

pub view ChartLane(lane: Lane, scale: Axis, deadline: Day?, gaps: [Gap]) {
  site = workspace.ledger.sites[lane.site]
  (left, right) = (scale.frame.left, scale.frame.right)

  <g
    class="lane"
    class.is-past={site.kind == :ranch and deadline is none}
    data-site={site.name}
    transform="translate(0 {lane.y})"
  >
    if lane.begins_group {
      <text class="group" x="16" y="-29">{group_title(lane.hops)}</text>
    }
    <text class="lane-name" x="16" y="-7" data-tip={site.name}>{shortened(site.name)}</text>
    <text class="detail" x="16" y="8">{detail(site)}</text>
    if site.stay.span() is some(span) { <text class="stay" x="16" y="21">"stays {span}"</text> }
    if site.kind == :plant {
      <rect class="plant" x={left} y="-18" width={right - left} height="18" rx="3"/>
    } else {
      cleared_x = site.cleared_on.map(period => scale.x(period.first)) else right
      <rect class="forest" x={left} y="-18" width={cleared_x - left} height="18"/>
      <rect class="stumps" x={cleared_x} y="-18" width={right - cleared_x} height="18"/>

      for gap in gaps {
        start = gap.after.map(day => scale.x(day)) else left
        <rect class="gap" x={start} y="-19" width={scale.x(gap.before) - start} height="20"/>
      }

      // It's too late to arrive on these days, but a clearing would still count.
      if deadline is some(day) and site.stay.last_arrival(day) < day {
        start = scale.x(site.stay.last_arrival(day))
        <rect class="wait" x={start} y="-19" width={scale.x(day) - start} height="20"/>
      }

      // The veil slides, and runs off the chart's edge, so that the dates can be seen to narrow.
      veil_x = deadline.map(day => scale.x(day)) else left
      <rect class="veil" style.translate="{veil_x}px" y="-19" width={right - left} height="20"/>
    }
  </g>
}

pub view Scenery() {
  <defs>
    <pattern id="forest" y="-18" width="34" height="24" patternUnits="userSpaceOnUse">
      <path class="trunks" d="M6 18v-7M17 18v-9M28 18v-6"/>
      <ellipse class="canopy far" cx="17" cy="6" rx="8" ry="5.5"/>
      <ellipse class="canopy" cx="6" cy="9" rx="6" ry="4.5"/>
      <ellipse class="canopy" cx="28" cy="10" rx="6" ry="4"/>
      <rect class="canopy" y="16.5" width="34" height="1.5"/>
    </pattern>
    <pattern id="stumps" y="-18" width="34" height="24" patternUnits="userSpaceOnUse">
      <rect class="soil" y="12" width="34" height="6"/>
      <path
        class="stump"
        d="M4 14l.7-7 2.6 1 .7 6zM15 14l.7-9 2.6-1.5 .7 10.5zM26 14l.7-5h2.6l.7 5z"
      />
    </pattern>
  </defs>
}

table group_title(hops: Int) -> Text {
  1    => "Direct suppliers"
  2    => "The ranch before"
  else => "{hops} hops back"
}

fn detail(site: Site) -> Text {
  if site.kind == :plant { return "meatpacking plant" }
  if site.cleared_on is some(period) { return "cleared {period.given.label()}" }
  site.own_herd.map(herd => "own herd of {herd.with_commas()}") else "herd size unknown"
}

fn shortened(name: Str) -> Text {
  if name.char_count() <= longest_name { name } else { "{name.first_bytes(longest_name - 1)}…" }
}
