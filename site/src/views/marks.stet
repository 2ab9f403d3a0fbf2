// The small marks that show bounds in the same way wherever they appear.
import ../bounds { Bounds, Link }

pub view LinkBadge(link: Link) {
  <span class="link-badge is-{link.name}">{link.label}</span>
}

// The bar is solid as far as the lower bound, and hatched from there to the upper one.
pub view RangeBar(bounds: Bounds) {
  <span class="range-bar" aria-hidden="true">
    <span class="fill is-certain" style.flex-grow="{bounds.least}"></span>
    <span class="fill is-possible" style.flex-grow="{bounds.most - bounds.least}"></span>
    <span class="fill is-unlinked" style.flex-grow="{bounds.head - bounds.most}"></span>
  </span>
}

const max_faces = 200
const max_dots = 800

// There's a mark for each animal, so nothing is rounded. Too many for that get a bar.
pub view AnimalMarks(bounds: Bounds) {
  if bounds.head > max_dots {
    <RangeBar bounds={bounds}/>
    return
  }

  <div class="herd" class.faces={bounds.head <= max_faces} aria-hidden="true">
    for _ in 0..bounds.least { <span class="is-certain"></span> }
    for _ in bounds.least..bounds.most { <span class="is-possible"></span> }
    for _ in bounds.most..bounds.head { <span class="is-unlinked"></span> }
  </div>
}
