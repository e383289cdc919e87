// Draws a species' line as a tree of little tanks, each below the one that supplied it.
import browser
import locale
import extra/zoomable { Zoom, Zoomable }
import ../../share/looks { Look }
import ../../src/keeping { Keeping }
import ../../src/lines { MapTankCard }
import ./fish { FishShapes }

const column_width = 140
const row_height = 140

// The middle of a tank's top edge.
data Spot { x: Int, y: Int }

// Each tank that supplied nobody gets a column, and the rest are centered over those that they
// supplied. `parents` lists every tank straight before its descendants.
fn lay_out(parents: [Int?]) -> List<Spot> {
  var spots = List<Spot>(), next_x = column_width / 2
  for position, parent in parents {
    y = if parent is some(above) { spots[above].y + row_height } else { 16 }
    spots.push(Spot { x: next_x, y })
    if not parents.has(position) { next_x += column_width }
  }

  for position in reverse 0..parents.size {
    first = parents.find_where(parent => parent == position) else continue
    last = parents.find_last_where(parent => parent == position) else continue
    spots[position].x = (spots[first].x + spots[last].x) / 2
  }

  spots
}

expect lay_out([none, 0, 1, 1, 0, none]).map(spot => (spot.x, spot.y))
  == [(245, 16), (140, 156), (70, 296), (210, 296), (350, 156), (490, 16)]

// A name's type is 12 high, so at this scale it's just over 10 pixels.
const least_readable = 0.85

// The zoom buttons would otherwise cover the last row.
const room_for_buttons = 40

data Area { width: F64, height: F64 }

// A Zoomable enlarges at most 1,000 times, which isn't enough for thousands of tanks. So once it's
// zoomed in at all, a line starts from at least this scale, even if that overflows the frame.
const least_base = 0.01

// How to draw a line that's too wide to read whole. These are its sizes before any zoom.
data CloseUp { whole: Area, base: Area, zoom: Zoom }

// Zooms in to the drawing's own size, at its top, with `first` as near the middle as it can be.
fn close_up(drawing: Area, frame: Area, first: Spot) -> CloseUp? {
  if min(frame.width, frame.height) <= 0.0 or frame.width >= drawing.width * least_readable {
    return none
  }

  fit = min(frame.width / drawing.width, frame.height / drawing.height)
  scale = max(fit, least_base)
  base = drawing.at(scale)
  x = F64(first.x).clamp(frame.width / 2.0, drawing.width - frame.width / 2.0)
  CloseUp {
    whole: drawing.at(fit),
    base,
    zoom: Zoom(1.0 / scale, x / drawing.width, frame.height / 2.0 * scale / base.height),
  }
}

// A browser would round the height down, and zooming in would turn that into a lost row.
fn Area.at(self, scale: F64) -> Area {
  Area { width: @width * scale, height: (@height * scale).ceil() }
}

test "a line of any size opens at its own size" (columns: u16, rows: u16, frame_width: u8) {
  drawing = Area {
    width: F64((Int(columns) + 5) * column_width),
    height: F64((Int(rows) + 1) * row_height),
  }

  frame = Area { width: 280.0 + F64(frame_width), height: min(300.0, drawing.height) }
  near = close_up(drawing, frame, Spot { x: column_width / 2, y: 16 }) else never
  expect (near.base.width * near.zoom.scale / drawing.width - 1.0).abs() < 0.001
  expect near.whole.width <= frame.width + 0.001 and near.whole.height <= frame.height + 1.0
}

pub view LineMap(tanks: [MapTankCard], look: Look) {
  live spots = lay_out(tanks.map(tank => tank.parent))
  live width = (@spots.map(spot => spot.x).max() else 0) + column_width / 2
  live height = (@spots.map(spot => spot.y).max() else 0) + 104 + room_for_buttons
  var frame = Area { width: 0.0, height: 0.0 }
  live near = close_up(Area { width: F64(@width), height: F64(@height) }, @frame, @spots[0])
  live opening = @near?.zoom else Zoom()
  var zoom = Zoom()
  var opened_at = Zoom()
  live size = if @zoom.scale > 1.0 { @near?.base } else { @near?.whole }

  // This follows the window and the line, until the member moves the map themselves.
  task reopen {
    restart on @opening

    if @zoom == @opened_at { @zoom = @opening }
    @opened_at = @opening
  }

  // Zooming right out can leave the overflowing size off center, so this centers the whole one.
  task center {
    restart on @zoom

    if @zoom.scale == 1.0 { @zoom = Zoom() }
  }

  // Two columns can be read in any window, so a line isn't measured until it has more.
  fn measure(element: HTMLElement) {
    await until @width > 2 * column_width
    ResizeObserver(_ => {
      box = element.get_bounding_client_rect()
      @frame = Area { width: box.width, height: box.height }
    }).observe(element)
  }

  <div
    class.too-wide={@near is not none}
    style.--drawing-height="{@height}px"
    on.mount={await measure(element)}
  >
    <Zoomable
      label="Map of the line"
      zoom={edit @zoom}
      fills={@near is not none}
      most={8.0 * @opening.scale}
    >
      <svg
        class="line-map"
        viewBox="0 0 {@width} {@height}"
        preserveAspectRatio="xMidYMin"
        width={@size?.width else F64(@width) * 1.25}
        style.height={if @size is some(it) { "{it.height}px" }}
      >
        for i, tank in tanks key i {
          if tank.parent is some(parent) { <Arrow from={@spots[parent]} to={@spots[i]}/> }
          <Tank tank={tank} look={look} spot={@spots[i]}/>
        }
      </svg>
    </Zoomable>
  </div>
}

view Arrow(from: Spot, to: Spot) {
  <path
    class="arrow"
    d="M{from.x} {from.y + 92}C{from.x} {to.y - 18} {to.x} {to.y - 42} {to.x} {to.y - 10}v6m-4 -5l4 5l4 -5"
  />
}

view Tank(tank: MapTankCard, look: Look, spot: Spot) {
  <g class="tank" class.dry={tank.keeping is not :keeps} transform="translate({spot.x} {spot.y})">
    <rect class="glass" x="-44" width="88" height="54" rx="7"/>
    <path class="sand" d="M-43 46H43q0 7 -7 7H-36q-7 0 -7 -7Z"/>
    <g class="resident" transform="translate(-30 5) scale(0.6)"><FishShapes look={look}/></g>
    if tank.day is some(day) {
      <rect class="tag" x="-37" y="44" width="74" height="14" rx="4"/>
      <text class="day" y="54.5">{locale.date(day)}</text>
    }
    if tank.has_scored {
      <path
        class="star"
        d="M42 -9l3.2 6.6 7.3 1 -5.3 5.1 1.3 7.2 -6.5 -3.4 -6.5 3.4 1.3 -7.2 -5.3 -5.1 7.3 -1Z"
      />
    }
    <text class="owner" y="71">{shortened(tank.member.name)}</text>
    <text class="caption" y="85">{caption_of(tank.keeping)}</text>
  </g>
}

// A drawing's text doesn't wrap, so a long name would run into its neighbor.
fn shortened(name: Str) -> Text {
  if name.size <= 19 { name } else { "{name.first_bytes(18)}…" }
}

table caption_of(keeping: Keeping) -> Str {
  :keeps     => "keeps it"
  :stopped   => "no longer keeps it"
  :left_club => "has left the club"
  :unknown   => "hasn't said"
}
