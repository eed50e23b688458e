// Draws each service as a vessel that's as tall as its wish, and filled to its share.
import icons { Icon }
import page
import ../allocation { Allocation }
import ../layout { column_width }
import ../share { Share }
import ./editor

// One outsized wish would flatten everyone's water, so the picture stops at this many times the
// deepest share, and a taller vessel fades out at the top.
const most_depths = 4

// The least width of a vessel, in pixels, depends on whether every name is short enough for a line.
const short_name = 10
const narrow = 67
const wide = 85

pub view Vessels(allocation: Allocation) {
  var window_width = Window.size().0
  var scrolled_past = 0

  live top = picture_top(allocation.shares)
  live count = allocation.shares.size

  // If they don't all fit, a whole number of them fills the width, so the edge cuts no figure.
  live in_sight = min(max(column_width(@window_width) / least_width(allocation.shares), 1), @count)
  live to_the_left = min(@scrolled_past, @count - @in_sight)
  live to_the_right = @count - @in_sight - @to_the_left

  task follow_the_window {
    loop {
      await Window.wait_for(["resize"])
      @window_width = Window.size().0
    }
  }

  fn note_scroll(left: F64) {
    vessel = page.rect(".vessel") else return
    @scrolled_past = (left / vessel.width).round().to_int_clamped(0, @count)
  }

  fn scroll_by(vessels: Int) {
    vessel = page.rect(".vessel") else return
    left = (F64(@to_the_left + vessels) * vessel.width).round().to_int() else return
    Window.scroll("vessels", left, 0)
  }

  <figure class="vessels">
    <figcaption>
      if allocation.waterline() is some(level) {
        <b class="level">"Waterline: {level.with_commas()} per instance"</b>
      } else {
        <b class="full">"Every vessel is full"</b>
      }
    </figcaption>
    <div
      id="vessels"
      class="scroller"
      class.crowded={@in_sight < @count}
      style.--in-sight={@in_sight}
      style.--least-width="{least_width(allocation.shares)}px"
      on.scroll={note_scroll(event.left)}
    >
      <div class="rack">
        for share in allocation.shares key share.service.id { <Vessel share={share} top={@top}/> }
        if allocation.waterline() is some(level) {
          <div class="gauge">
            <div class="waterline" style.height="{percent(level, @top)}%"></div>
          </div>
        }
      </div>
    </div>
    if @in_sight < @count {
      <div class="more" tabindex="-1">
        if @to_the_left > 0 {
          <button
            class="large"
            aria-label="{@to_the_left} more to the left"
            on.click={scroll_by(-@in_sight)}
          >
            <Icon name={icons.arrow_left}/>"{@to_the_left} more"
          </button>
        }
        if @to_the_right > 0 {
          <button
            class="large onward"
            aria-label="{@to_the_right} more to the right"
            on.click={scroll_by(@in_sight)}
          >
            "{@to_the_right} more"<Icon name={icons.arrow_right}/>
          </button>
        }
      </div>
    }
    <p class="legend" aria-hidden="true">
      <small><i class="needs"></i>"Needs"</small>
      <small><i class="gets"></i>"Gets"</small>
      <small><i class="likes"></i>"Would like"</small>
      <small>"× Instances"</small>
    </p>
  </figure>
}

view Vessel(share: Share, top: Int) {
  live service = share.service

  <button
    class="vessel plain"
    aria-label="{@service.name}: {share.per_instance} of the {@service.wanted} it would like"
    on.click={editor.open(@service.id)}
    class.met={not share.is_hungry()}
    style.flex-grow={@service.instances}
  >
    <span class="stage">
      <span
        class="glass"
        class.endless={@service.wanted > top}
        style.height="{percent(@service.wanted, top)}%"
      ></span>
      <span class="water" style.height="{percent(share.per_instance, top)}%"></span>
      <span class="floor" style.height="{percent(@service.minimum, top)}%"></span>
    </span>
    <span class="figure" class.long={share.per_instance > 999}>
      <b>{share.per_instance}</b>" ×{@service.instances}"
    </span>
    <span class="name">{@service.name}</span>
  </button>
}

fn least_width(shares: [Share]) -> Int {
  if shares.all(share => share.service.name.char_count() <= short_name) { narrow } else { wide }
}

fn picture_top(shares: [Share]) -> Int {
  tallest = shares.map(share => share.service.wanted).max() else 1
  deepest = shares.map(share => share.per_instance).max() else 1
  min(tallest, deepest * most_depths)
}

fn percent(connections: Int, top: Int) -> F64 { F64(min(connections, top) * 100) / F64(top) }
