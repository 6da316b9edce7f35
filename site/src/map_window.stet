// A window that scrolls over a drawing, with buttons to zoom.
import browser
import extra/zoomable/buttons { Buttons }

const most_scale = 4.0

// The drawing opens at its own size, in pixels, with the point `start` in the middle.
pub view MapWindow(width: Int, height: Int, start: (Int, Int), children: view()) {
  var scale = 1.0
  var shows_all = false
  var scroller: HTMLElement? = none

  fn center_on(frame: HTMLElement, x: F64, y: F64) {
    frame.scroll_left = x * @scale - F64(frame.client_width) / 2.0
    frame.scroll_top = y * @scale - F64(frame.client_height) / 2.0
  }

  // What's in the middle stays there.
  action zoom(factor: F64) {
    queue if running

    frame = @scroller else return
    (across, down) = (F64(frame.client_width), F64(frame.client_height))
    x = (frame.scroll_left + across / 2.0) / F64(frame.scroll_width) * F64(width)
    y = (frame.scroll_top + down / 2.0) / F64(frame.scroll_height) * F64(height)
    least = min(1.0, min(across / F64(width), down / F64(height)))
    @scale = (@scale * factor).clamp(least, most_scale)
    @shows_all = @scale == least
    await next_draw()
    center_on(frame, x, y)
  }

  <div class="map" style.--height={height}>
    <div
      class="scroller"
      role="group"
      aria-label="What covers what"
      tabindex="0"
      on.mount={
        @scroller = element
        center_on(element, F64(start.0), F64(start.1))
      }
    >
      <div class="drawing" style.width="{F64(width) * @scale}px">children()</div>
    </div>
    <Buttons can_zoom_in={@scale < most_scale} can_zoom_out={not @shows_all} on.zoom={zoom(value)}/>
  </div>
}
