// These measure a species' map, so they run in Chromium.
import test_tabs { BoundingBox, BrowserTab, css }
import server/scenarios
import ./cast { Actor, actor }
import ./main { play }

with scenarios, test_tabs

fn frame(tab: BrowserTab) -> BoundingBox { tab.bounding_box(css(".zoomable-frame")) }

fn is_inside(inner: BoundingBox, outer: BoundingBox) -> Bool {
  outer.x <= inner.x
    and inner.x + inner.width <= outer.x + outer.width
    and outer.y <= inner.y
    and inner.y + inner.height <= outer.y + outer.height
}

// In the drawing's units, a name's type is 12 high and a tank's sand is 86 wide.
fn name_pixels(tab: BrowserTab) -> F64 { tab.bounding_boxes(css(".sand"))[0].width * 12.0 / 86.0 }

fn tanks(tab: BrowserTab) -> List<BoundingBox> { tab.bounding_boxes(css(".tank")) }

fn is_in_view(tab: BrowserTab, position: Int) -> Bool {
  is_inside(tanks(tab)[position], frame(tab))
}

fn open_map(member: Actor, width: Int, height: Int = 800) -> BrowserTab {
  tab = member.client.open_tab("/")
  tab.resize(width, height)
  tab.visit("/species/discus")
  tab
}

fn check_opening(tab: BrowserTab) {
  expect is_in_view(tab, 0) and name_pixels(tab) >= 10.0
  expect not tab.overflows_horizontally(css("html"))
  first = tanks(tab)[0]
  if tanks(tab).filter(it => it.y > first.y + first.height).min_by(it => it.y) is some(second) {
    expect frame(tab).height >= second.y + second.height - first.y
  }
}

// Presses the arrow keys until the tank is in view, without zooming.
fn check_reach(tab: BrowserTab, position: Int) {
  size = name_pixels(tab)
  for _ in 0..200 {
    (tank, view) = (tanks(tab)[position], frame(tab))
    if is_inside(tank, view) { break }
    key = if tank.x < view.x {
      "left"
    } else if tank.x + tank.width > view.x + view.width {
      "right"
    } else if tank.y < view.y {
      "up"
    } else {
      "down"
    }

    tab.press_in(css(".zoomable-frame"), key)
  }

  expect is_in_view(tab, position) and (name_pixels(tab) - size).abs() < 0.1
}

fn check_whole(tab: BrowserTab) {
  tab.press_in(css(".zoomable-frame"), "0")
  view = frame(tab)
  expect tanks(tab).all(it => is_inside(it, view))
  expect not tab.overflows_horizontally(css("html"))
}

test "the map of a popular line can be read, on a phone or a laptop" {
  set_time_limit(5m)
  play(() => {
    bo = actor("bo")
    bo.enter_stock("discus", "2025-01-10")
    id = bo.offer("discus", 50)
    for count in 1..=50 {
      member = actor("member{count}")
      slip = member.ask(id)
      bo.hand_over(slip)
      member.confirm(slip)
      if count is not (12 | 25 | 50) { continue }
      for width in [360, 390, 1280] {
        tab = open_map(bo, width)
        expect tanks(tab).size == count + 1
        check_opening(tab)
        check_reach(tab, 1)
        check_reach(tab, count)
        check_whole(tab)
        tab.close()
      }
    }
  })
}

// ## Any line, in any window

type Person = ann | bo | cy
type Count = Int where 1 <= it <= 9
type WindowSize = Int where 360 <= it <= 1600

// Each entry is a day after the last, so it hangs from its supplier's latest tank.
data Batch { from: Person?, to: Person, entries: Count } where from != to

test "any line opens readably at its first tank, and any tank can be reached" (
  batches: [Batch; 7],
  used: Count,
  width: WindowSize,
  height: WindowSize,
  pick: u8,
) {
  set_time_limit(5m)
  play(() => {
    members = Person.all.map(person => actor(person.name))
    var day = cast.date("2025-01-01")
    for Batch { from, to, entries } in batches[..min(used, batches.size)] {
      for _ in 0..entries {
        day = day.plus_days(1) else never
        members[Int(to)].enter_stock("discus", "{day}", from.map(it => members[Int(it)]))
      }
    }

    tab = open_map(members[0], width, height)
    check_opening(tab)
    check_reach(tab, pick % tanks(tab).size)
    check_whole(tab)
  })
}
