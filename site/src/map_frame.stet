// The frame around a species' map, which pans and zooms it. A drawing that's too wide to read whole
// opens zoomed in.
import browser
import extra/zoomable { Zoom, Zoomable }

// A drawing up to this wide can be read in any window, so its frame isn't measured.
const always_readable_width = 280.0

// A name's type is 12 high, so at this scale it's just over 10 pixels.
const least_readable = 0.85

pub data Area { width: F64, height: F64 }

// A Zoomable enlarges at most 1,000 times, which isn't enough for thousands of tanks. So once it's
// zoomed in at all, a line starts from at least this scale, even if that overflows the frame.
const least_base = 0.01

// How to draw a line that's too wide to read whole. These are its sizes before any zoom.
data CloseUp { whole: Area, base: Area, zoom: Zoom }

// Zooms in to the drawing's own size, at its top, with `first_x` as near the middle as it can be.
fn close_up(drawing: Area, frame: Area, first_x: F64) -> CloseUp? {
  if min(frame.width, frame.height) <= 0.0 or frame.width >= drawing.width * least_readable {
    return none
  }

  fit = min(frame.width / drawing.width, frame.height / drawing.height)
  scale = max(fit, least_base)
  base = drawing.at(scale)
  x = first_x.clamp(frame.width / 2.0, drawing.width - frame.width / 2.0)
  CloseUp {
    whole: drawing.at(fit),
    base,
    zoom: Zoom(1.0 / scale, x / drawing.width, frame.height / 2.0 * scale / base.height),
  }
}

// A browser would round the height down, and zooming in would turn that into a lost row.
fn Area.at(self, scale: F64) -> Area {
  Area { width: @width * scale, height: (@height * scale).ceil() }
}

test "a line of any size opens at its own size" (columns: u16, rows: u16, frame_width: u8) {
  drawing = Area { width: F64((Int(columns) + 5) * 140), height: F64((Int(rows) + 1) * 140) }

  frame = Area { width: 280.0 + F64(frame_width), height: min(300.0, drawing.height) }
  opened = close_up(drawing, frame, 70.0) else never
  expect (opened.base.width * opened.zoom.scale / drawing.width - 1.0).abs() < 0.001
  expect opened.whole.width <= frame.width + 0.001 and opened.whole.height <= frame.height + 1.0
}

// `children` are the shapes of the drawing, and `first_x` is the part of it to open at.
pub view MapFrame(drawing: Area, first_x: F64, children: view()) {
  var frame = Area { width: 0.0, height: 0.0 }
  live may_be_too_wide = drawing.width > always_readable_width
  live close = close_up(drawing, @frame, first_x)

  var zoom = Zoom()
  live size = if @zoom.scale > 1.0 { @close?.base } else { @close?.whole }

  // Where the map would open now, and where it would have before the window or the line changed.
  live home = @close?.zoom else Zoom()
  var last_home = Zoom()

  // The map follows its home until the member moves it themselves.
  task follow_home {
    restart on @home

    if @zoom == @last_home { @zoom = @home }
    @last_home = @home
  }

  // Zooming right out can leave the overflowing size off center, so this centers the whole one.
  task center_when_whole {
    restart on @zoom

    if @zoom.scale == 1.0 { @zoom = Zoom() }
  }

  fn measure(element: HTMLElement) {
    await until @may_be_too_wide
    ResizeObserver(_ => {
      box = element.get_bounding_client_rect()
      @frame = Area { width: box.width, height: box.height }
    }).observe(element)
  }

  <div
    class.too-wide={@close is not none}
    style.--drawing-height="{drawing.height}px"
    on.mount={await measure(element)}
  >
    <Zoomable
      label="Map of the line"
      zoom={edit @zoom}
      fills={@close is not none}
      most={8.0 * @home.scale}
    >
      <svg
        class="line-map"
        viewBox="0 0 {drawing.width} {drawing.height}"
        preserveAspectRatio="xMidYMin"
        width={@size?.width else drawing.width * 1.25}
        style.height={if @size is some(it) { "{it.height}px" }}
      >
        children()
      </svg>
    </Zoomable>
  </div>
}
