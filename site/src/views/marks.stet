// The small marks that show bounds in the same way wherever they appear.
import ../bounds { Bounds, Link }

pub view LinkBadge(link: Link) {
  <span class="link-badge is-{link.name}">{link.label}</span>
}

// The bar is solid as far as the lower bound, and hatched from there to the upper one.
pub view RangeBar(bounds: Bounds) {
  <span class="range-bar" aria-hidden="true">
    <span class="fill is-certain" style.flex-grow="{bounds.least}"></span>
    <span class="fill is-possible" style.flex-grow="{bounds.most - bounds.least}"></span>
    <span class="fill is-unlinked" style.flex-grow="{bounds.head - bounds.most}"></span>
  </span>
}
