// Draws each service as a vessel that's as tall as its wish, and filled to its share.
import ../allocation { Allocation }
import ../share { Share }
import ./editor

// One outsized wish would flatten everyone's water, so the picture stops at this many times the
// deepest share, and a taller vessel fades out at the top.
const most_headroom = 4

pub view Vessels(allocation: Allocation) {
  live top = picture_top(allocation.shares)

  <figure class="vessels">
    <figcaption>
      if allocation.waterline() is some(level) {
        <b class="level">"Waterline: {level.with_commas()} per instance"</b>
      } else {
        <b class="full">"Every vessel is full"</b>
      }
    </figcaption>
    <div class="scroller">
      <div class="rack">
        for share in allocation.shares key share.service.id { <Vessel share={share} top={@top}/> }
        if allocation.waterline() is some(level) {
          <div class="gauge">
            <div class="waterline" style.height="{percent(level, @top)}%"></div>
          </div>
        }
      </div>
    </div>
    <p class="legend" aria-hidden="true">
      <small><i class="needs"></i>"Needs"</small>
      <small><i class="gets"></i>"Gets"</small>
      <small><i class="likes"></i>"Would like"</small>
      <small>"× Instances"</small>
    </p>
  </figure>
}

view Vessel(share: Share, top: Int) {
  live service = share.service

  <button
    class="vessel plain"
    aria-label="{@service.name}: {share.per_instance} of the {@service.wanted} it would like"
    on.click={editor.open(@service.id)}
    class.met={not share.is_hungry()}
    style.flex-grow={@service.instances}
  >
    <span class="stage">
      <span
        class="glass"
        class.endless={@service.wanted > top}
        style.height="{percent(@service.wanted, top)}%"
      ></span>
      <span class="water" style.height="{percent(share.per_instance, top)}%"></span>
      <span class="floor" style.height="{percent(@service.minimum, top)}%"></span>
    </span>
    <span class="figure"><b>{share.per_instance}</b>" ×{@service.instances}"</span>
    <span class="name">{@service.name}</span>
  </button>
}

fn picture_top(shares: [Share]) -> Int {
  tallest = shares.map(share => share.service.wanted).max() else 1
  deepest = shares.map(share => share.per_instance).max() else 1
  min(tallest, deepest * most_headroom)
}

fn percent(connections: Int, top: Int) -> F64 { F64(min(connections, top) * 100) / F64(top) }
