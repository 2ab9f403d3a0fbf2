import ../clearing { clearing_forms }
import ../lesson { Lesson }
import ../reasons { verdict }
import ./marks { AnimalMarks, LinkBadge }

pub view Method() {
  <div class="method">
    <Experiment/>
    <article class="surface padded">
      <Labels/>
      <Rules/>
    </article>
  </div>
}

view Experiment() {
  var example = Lesson {}
  live bounds = @example.bounds()

  <section class="surface padded stack">
    <h2>"Try it with one ranch"</h2>
    <p>
      "A ranch with its forest standing buys cattle from cleared land, and sells a truckload to a plant. "
      "Nobody records which animals went. What can the head counts alone tell us?"
    </p>
    <label>
      "It raised {@example.own_herd} of its own"
      <input type="range" aria-label="Raised" min="1" max="100" value={edit @example.own_herd}/>
    </label>
    <label>
      "It bought {@example.bought} from cleared land"
      <input type="range" aria-label="Bought" min="1" max="100" value={edit @example.bought}/>
    </label>
    <label>
      if @bounds.head < @example.sold {
        "It sold {@bounds.head}, which was all it had"
      } else {
        "It sold {@bounds.head}"
      }
      <input type="range" aria-label="Sold" min="1" max="100" value={edit @example.sold}/>
    </label>
    <label>
      <input type="checkbox" role="switch" checked={edit @example.is_sold_first}/>
      "It sold before it bought"
    </label>
    <p class="verdict" role="status"><LinkBadge link={@bounds.link()}/>" {verdict(@bounds)}"</p>
    <AnimalMarks bounds={@bounds}/>
  </section>
}

view Labels() {
  <h2>"What the labels mean"</h2>
  <p>
    "The trucks could have been loaded in many ways. The bounds hold for every way that fits the records."
  </p>
  <dl>
    <dt><LinkBadge link={:certain}/></dt>
    <dd>
      "In every one, some of these cattle had grazed on cleared land. That doesn't say which, or by which chain."
    </dd>
    <dt><LinkBadge link={:possible}/></dt>
    <dd>"A chain leads here from cleared land, but other cattle could have filled the trucks."</dd>
    <dt><LinkBadge link={:unlinked}/></dt>
    <dd>"The dates, the stays or the head counts rule out every recorded chain."</dd>
  </dl>
}

view Rules() {
  <h2>"What counts"</h2>
  <ul>
    <li>
      "A chain counts only if its shipments run in date order, and the cattle were on the ranch after its clearing."
    </li>
    <li>
      "A ranch is cleared as a whole, and stays so. Every animal that's on it afterward counts."
    </li>
    <li>
      "Things that happened on one day could have happened in either order, and the bounds allow for both."
    </li>
    <li>"A ranch whose herd size is unknown could have filled any truck with its own cattle."</li>
  </ul>
  <h2>"Clearing dates"</h2>
  <ul>
    <li>
      "A clearing date can be a day, a month or a year, such as {clearing_forms}. "
      "A month or a year counts from its first day, so that no link is missed."
    </li>
    <li>
      "Cattle that left within that month or year may have gone before the forest fell. "
      "So that alone makes a link possible, and not certain."
    </li>
  </ul>
  <h2>"Stays"</h2>
  <ul>
    <li>
      "A ranch may have a shortest stay, a longest stay or both. An animal that came by shipment can leave only "
      "that many days later, both ends included, or else is never shipped again. Each visit counts separately, "
      "and a ranch's own animals may first leave at any time."
    </li>
    <li>
      "If a ranch's trucks can't be filled within its stays, it's reported, and neither its stays nor its herd count is used."
    </li>
    <li>
      "With stays, a bound may be wider than it needs to be. So a link that's shown as possible might "
      "really be certain, or ruled out."
    </li>
  </ul>
  <p>
    <strong>
      "A wrong stay that nothing contradicts can hide a link, or make one look certain."
    </strong>
    " If you aren't sure of one, leave it blank."
  </p>
  <h2>"What's taken on trust"</h2>
  <p>
    "The page takes it that every shipment and clearing is recorded, and that no herd is larger than stated. "
    "The sample's ranches and plants are invented. Your own records stay in this browser."
  </p>
}
