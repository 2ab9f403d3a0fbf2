// The timeline of a buyer's supply. Dates that no longer matter fade as the trail goes back.
import extra/zoomable { Zoomable }
import ../axis { Frame }
import ../steps { Step }
import ../timeline { Timeline }
import ../trail { Trail }
import ../upstream { deadlines, gaps, standings }
import ../workspace { name_of }
import ./chart_arrow { ArrowLabel, ChartArrow }
import ./chart_lane { ChartLane, Scenery }

var frame = frame_for_window()

task follow_window {
  loop {
    await Window.wait_for(["resize"])
    @frame = frame_for_window()
  }
}

fn frame_for_window() -> Frame {
  if Window.size().0 < 640 { :narrow } else { :wide }
}

pub view Chart(trail: Trail, steps: [Step]) {
  live layout = Timeline(workspace.tracer, trail, steps, @frame)
  live last_days = deadlines(workspace.ledger, trail)
  live ranch_gaps = gaps(workspace.ledger, trail)
  live load_standings = standings(workspace.ledger, trail)

  if @layout.hidden_loads > 0 {
    drawn = steps.count(step => @layout.arrows.any(arrow => arrow.position == step.position))
    <p class="muted crowded">
      "There's no room for everything"
      if drawn < steps.size {
        ", so only {drawn} of the {steps.size.with_commas()} in the list are drawn"
      }
      ". The timeline leaves out {@layout.hidden_loads.with_noun("shipment", "shipments")}"
      if @layout.hidden_sites > 0 { " and {@layout.hidden_sites.with_noun("ranch", "ranches")}" }
      ". The bounds count them all, and stepping back brings others into view."
    </p>
  }

  <Zoomable label="Shipments that lead to {name_of(trail.buyer)}" key={trail.buyer}>
    <svg class="chart" viewBox="0 0 {@frame.width} {@layout.height()}">
      <Scenery/>
      for tick in @layout.axis.ticks() {
        x = @layout.axis.x(tick.day)
        <line class="tick" x1={x} x2={x} y1="8" y2={@layout.height() - 44}/>
        <text class="tick-label" x={x + 5} y="19">{tick.label}</text>
      }

      for lane in @layout.lanes {
        <ChartLane
          lane={lane}
          scale={@layout.axis}
          deadline={@last_days.get(lane.site)}
          gaps={@ranch_gaps.get(lane.site) else []}
        />
      }

      for arrow in @layout.arrows {
        <ChartArrow arrow={arrow} standing={@load_standings[arrow.position]}/>
      }

      // The labels come last, so that no arrow crosses one.
      for arrow in @layout.arrows {
        <ArrowLabel arrow={arrow} standing={@load_standings[arrow.position]}/>
      }
    </svg>
  </Zoomable>
  <Legend
    has_waits={@layout.lanes.any(
      lane => workspace.ledger.sites[lane.site].stay.shortest is some(days) and days > 0
    )}
  />
}

view Legend(has_waits: Bool) {
  <ul class="legend" aria-label="Legend">
    <li><span class="stroke is-certain"></span>"Certain"</li>
    <li><span class="stroke is-possible"></span>"Possible"</li>
    <li><span class="stroke is-unlinked"></span>"No link"</li>
    <li><span class="land"></span>"Forest standing"</li>
    <li><span class="land cleared"></span>"Cleared"</li>
    if has_waits {
      <li><span class="land waiting"></span>"Too late to arrive"</li>
    }
    <li><span class="land faded"></span>"Dates that can't matter"</li>
  </ul>
}
