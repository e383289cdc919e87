// These measure a species' map, so they run in Chromium.
import test_tabs { BoundingBox, BrowserTab, css }
import server/scenarios
import ./cast { Actor, actor, date }
import ./main { play }

with scenarios, test_tabs

const map = css(".zoomable-frame")

fn frame(tab: BrowserTab) -> BoundingBox { tab.bounding_box(map) }

fn is_inside(inner: BoundingBox, outer: BoundingBox) -> Bool {
  outer.x <= inner.x
    and inner.x + inner.width <= outer.x + outer.width
    and outer.y <= inner.y
    and inner.y + inner.height <= outer.y + outer.height
}

// In the drawing's units, a name's type is 12 high and a tank's sand is 86 wide.
fn name_pixels(tab: BrowserTab) -> F64 { tab.bounding_boxes(css(".sand"))[0].width * 12.0 / 86.0 }

fn tanks(tab: BrowserTab) -> List<BoundingBox> { tab.bounding_boxes(css(".tank")) }

fn is_in_view(tab: BrowserTab, position: Int) -> Bool {
  is_inside(tanks(tab)[position], frame(tab))
}

fn open_map(member: Actor, width: Int, height: Int = 800) -> BrowserTab {
  tab = member.client.open_tab("/")
  tab.resize(width, height)
  tab.visit("/species/discus")
  tab
}

fn check_opening(tab: BrowserTab) {
  expect is_in_view(tab, 0) and name_pixels(tab) >= 10.0
  expect not tab.overflows_horizontally(css("html"))
  first = tanks(tab)[0]
  if tanks(tab).filter(it => it.y > first.y + first.height).min_by(it => it.y) is some(second) {
    expect frame(tab).height >= second.y + second.height - first.y
  }
}

type Means = mouse | finger | keyboard

// Pans until the tank is in view, without zooming.
fn check_reach(tab: BrowserTab, position: Int, means: Means) {
  (tank, view, size) = (tanks(tab)[position], frame(tab), name_pixels(tab))
  if is_inside(tank, view) { return }
  across = view.x + view.width / 2.0 - (tank.x + tank.width / 2.0)
  down = view.y + view.height / 2.0 - (tank.y + tank.height / 2.0)
  if means is :keyboard {
    // An arrow key pans by a tenth of the frame.
    for _ in 0..count_of(across, view.width / 10.0) {
      tab.press_in(map, if across > 0.0 { "left" } else { "right" })
    }

    for _ in 0..count_of(down, view.height / 10.0) {
      tab.press_in(map, if down > 0.0 { "up" } else { "down" })
    }
  } else {
    strokes = max(count_of(across, view.width - 20.0), count_of(down, 60.0))
    for _ in 0..strokes {
      drag(tab, means, view, across / F64(strokes), down / F64(strokes))
    }
  }

  expect is_in_view(tab, position) and (name_pixels(tab) - size).abs() < 0.1
}

fn count_of(distance: F64, step: F64) -> Int { (distance.abs() / step).ceil().to_int() else never }

// Drags through the middle of the frame, and rests before letting go so that it isn't a flick.
fn drag(tab: BrowserTab, means: Means, view: BoundingBox, across: F64, down: F64) {
  (x, y) = ((view.width - across) / 2.0, (view.height - down) / 2.0)
  if means is :finger {
    tab.finger_down(map, x, y)
    tab.finger_move(map, x + across, y + down)
    test_tabs.wait(200ms)
    tab.finger_up()
  } else {
    tab.point_at(map, x, y)
    tab.pointer_down()
    tab.point_at(map, x + across, y + down)
    test_tabs.wait(200ms)
    tab.pointer_up()
  }
}

fn check_whole(tab: BrowserTab) {
  tab.press_in(map, "0")
  view = frame(tab)
  expect tanks(tab).all(it => is_inside(it, view))
  expect not tab.overflows_horizontally(css("html"))
}

test "the map of a popular line can be read, on a phone or a laptop" {
  set_time_limit(15m)
  play(() => {
    bo = actor("bo")
    bo.enter_stock("discus", "2025-01-10")
    id = bo.offer("discus", 50)
    for count in 1..=50 {
      member = actor("member{count}")
      slip = member.ask(id)
      bo.hand_over(slip)
      member.confirm(slip)
      if count is not (12 | 25 | 50) { continue }
      for width in [360, 390, 1280] {
        tab = open_map(bo, width)
        expect tanks(tab).size == count + 1
        check_opening(tab)
        check_reach(tab, 1, if count == 12 { :keyboard } else { :finger })
        check_reach(tab, count, :mouse)
        check_whole(tab)
        tab.close()
      }
    }
  })
}

test "a line of hundreds is dragged to its end, and shown whole" {
  set_time_limit(10m)
  play(() => {
    (ann, bo) = (actor("ann"), actor("bo"))
    for days in 0..240 {
      ann.enter_stock("discus", "{ann.days_ago(days)}", from: bo.id)
    }

    tab = open_map(bo, 360)
    check_opening(tab)
    check_reach(tab, 240, :finger)
    check_whole(tab)
  })
}

test "the map follows the window and the line, but stays where its reader has put it" {
  set_time_limit(5m)
  play(() => {
    (ann, bo) = (actor("ann"), actor("bo"))
    ann.enter_stock("discus", "2026-01-10", from: bo.id)
    tab = open_map(bo, 1280)
    for days in 0..3 {
      ann.enter_stock("discus", "{ann.days_ago(days)}", from: bo.id)
    }

    expect test_tabs.becomes_true(5s, () => tanks(tab).size == 5)
    expect tanks(tab).all(it => is_inside(it, frame(tab)))
    tab.resize(360, 800)
    check_opening(tab)
    ann.enter_stock("discus", "2025-01-10", from: bo.id)
    expect test_tabs.becomes_true(5s, () => tanks(tab).size == 6)
    check_opening(tab)

    check_whole(tab)
    ann.enter_stock("discus", "2025-01-11", from: bo.id)
    expect test_tabs.becomes_true(5s, () => tanks(tab).size == 7)
    expect tanks(tab).all(it => is_inside(it, frame(tab)))
  })
}

test "the longest name doesn't make a species' page scroll sideways" {
  set_time_limit(5m)
  play(() => {
    (long, bo) = (actor("w".repeat(40)), actor("bo"))
    long.enter_stock("discus", "2025-01-10")
    _ = bo.ask(long.offer("discus", 1))
    if each(false, true) { bo.enter_stock("discus", "2026-01-10", from: long.id) }
    check_opening(open_map(bo, 360))
  })
}

// ## Any line, in any window

type Person = ann | bo | cy
type Count = Int where 1 <= it <= 9
type WindowSize = Int where 360 <= it <= 1600

// Each entry is a day after the last, so it hangs from its supplier's latest tank.
data Batch { from: Person?, to: Person, entries: Count } where from != to

test "any line opens readably at its first tank, and any tank can be reached" (
  batches: [Batch; 7],
  used: Count,
  width: WindowSize,
  height: WindowSize,
  pick: u8,
  means: Means,
) {
  set_time_limit(5m)
  play(() => {
    members = Person.all.map(person => actor(person.name))
    var day = date("2025-01-01")
    for Batch { from, to, entries } in batches[..min(used, batches.size)] {
      for _ in 0..entries {
        day = day.plus_days(1) else never
        members[Int(to)].enter_stock("discus", "{day}", from.map(it => copy members[Int(it)].id))
      }
    }

    tab = open_map(members[0], width, height)
    check_opening(tab)
    check_reach(tab, pick % tanks(tab).size, means)
    check_whole(tab)
  })
}
