// Draws a species' line as a tree of little tanks, each below the one that supplied it.
import locale
import ../../share/looks { Look }
import ../../src/keeping { Keeping }
import ../../src/lines { MapTankCard }
import ./fish { FishShapes }
import ./map_frame { Area, MapFrame }

const column_width = 140
const row_height = 140

// The zoom buttons would otherwise cover the last row.
const room_for_buttons = 40

// The middle of a tank's top edge.
data Spot { x: Int, y: Int }

// Each tank that supplied nobody gets a column, and the rest are centered over those that they
// supplied. `parents` lists every tank straight before its descendants.
fn lay_out(parents: [Int?]) -> List<Spot> {
  var spots = List<Spot>(), next_x = column_width / 2
  for position, parent in parents {
    y = if parent is some(above) { spots[above].y + row_height } else { 16 }
    spots.push(Spot { x: next_x, y })
    if not parents.has(position) { next_x += column_width }
  }

  for position in reverse 0..parents.size {
    first = parents.find_where(parent => parent == position) else continue
    last = parents.find_last_where(parent => parent == position) else continue
    spots[position].x = (spots[first].x + spots[last].x) / 2
  }

  spots
}

expect lay_out([none, 0, 1, 1, 0, none]).map(spot => (spot.x, spot.y))
  == [(245, 16), (140, 156), (70, 296), (210, 296), (350, 156), (490, 16)]

pub view LineMap(tanks: [MapTankCard], look: Look) {
  live spots = lay_out(tanks.map(tank => tank.parent))
  live width = (@spots.map(spot => spot.x).max() else 0) + column_width / 2
  live height = (@spots.map(spot => spot.y).max() else 0) + 104 + room_for_buttons

  <MapFrame drawing={Area { width: F64(@width), height: F64(@height) }} first_x={F64(@spots[0].x)}>
    for i, tank in tanks key i {
      if tank.parent is some(parent) { <Arrow from={@spots[parent]} to={@spots[i]}/> }
      <Tank tank={tank} look={look} spot={@spots[i]}/>
    }
  </MapFrame>
}

view Arrow(from: Spot, to: Spot) {
  <path
    class="arrow"
    d="M{from.x} {from.y + 92}C{from.x} {to.y - 18} {to.x} {to.y - 42} {to.x} {to.y - 10}v6m-4 -5l4 5l4 -5"
  />
}

view Tank(tank: MapTankCard, look: Look, spot: Spot) {
  <g class="tank" class.dry={tank.keeping is not :keeps} transform="translate({spot.x} {spot.y})">
    <rect class="glass" x="-44" width="88" height="54" rx="7"/>
    <path class="sand" d="M-43 46H43q0 7 -7 7H-36q-7 0 -7 -7Z"/>
    <g class="resident" transform="translate(-30 5) scale(0.6)"><FishShapes look={look}/></g>
    if tank.day is some(day) {
      <rect class="tag" x="-37" y="44" width="74" height="14" rx="4"/>
      <text class="day" y="54.5">{locale.date(day)}</text>
    }
    if tank.has_scored {
      <path
        class="star"
        d="M42 -9l3.2 6.6 7.3 1 -5.3 5.1 1.3 7.2 -6.5 -3.4 -6.5 3.4 1.3 -7.2 -5.3 -5.1 7.3 -1Z"
      />
    }
    <text class="owner" y="71">{shortened(tank.member.name)}</text>
    <text class="caption" y="85">{caption_of(tank.keeping)}</text>
  </g>
}

// A drawing's text doesn't wrap, so a long name would run into its neighbor.
fn shortened(name: Str) -> Text {
  if name.size <= 19 { name } else { "{name.first_bytes(18)}…" }
}

table caption_of(keeping: Keeping) -> Str {
  :keeps     => "keeps it"
  :stopped   => "no longer keeps it"
  :left_club => "has left the club"
  :unknown   => "hasn't said"
}
