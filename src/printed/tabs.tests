// Tests the shape of tabs, that there is room for them, and that they change nothing else.
import math { pi }
import ../atlas { Corner, Sketch, coastlines_of }
import ../gores { FewGores }
import ../layout { Layout, Paper }
import ../lengths { TabLength, mm }
import ../measure { Ball, between, drawing_of, height_of, outline_of, pages_in, strips_in, tabs_of }
import ../pages { Booklet, printed, printed_strip }
import ../points { Point }
import ./coast { expect_drawn_whole }
import ./paper { expect_room_for_strips }
import ./shading { Globe, expect_colors }
import ./sizes { DiameterToPack, GoresToPack }

// Measures the tabs of a part against the gore's edges, as worked out from the ball's size alone.
fn expect_true_tabs(layout: Layout, gore: Int, part: Int) {
  strip = printed_strip(Booklet(layout, none, []), gore, part)
  (length, radius) = (F64(layout.tab else 0) / 1000.0, F64(layout.diameter) / 2000.0)
  half_width = pi * radius * F64(gores.width(layout.count, gore)) / 360_000.0
  from_pole = pi * F64(part * 180_000 / layout.parts) / 180_000.0
  height = pi * radius * F64((part + 1) * 180_000 / layout.parts) / 180_000.0 - radius * from_pole

  // Each x and y is rounded to a micrometer. A y counts for more where the edge is nearly level.
  slack = 0.001 + 0.0005 * (half_width + length) / radius
  tabs = tabs_of(strip)
  expect tabs.size == if part == layout.parts - 1 { 1 } else { 2 }

  east = tabs[0]
  outer_edge = east[1..east.size - 1]
  for (x, y) in outer_edge {
    expect (x - (half_width + length) * (from_pole + y / radius).sin()).abs() <= slack
  }

  // It starts and ends on the outline's corners, and has a corner level with each of the outline's.
  outline = outline_of(strip)
  east_edge = outline[outline.size / 2..].reversed()
  expect east[0] == east_edge[0] and east[east.size - 1] == east_edge[east_edge.size - 1]
  expect outer_edge.map(corner => corner.1) == east_edge.map(corner => corner.1)

  below = tabs.get(1) else return
  expect below[0] == outline[outline.size / 2 - 1] and below[below.size - 1] == east[east.size - 1]
  west_side = below[..below.size / 2]
  expect below[below.size / 2..] == west_side.reversed().map(((x, y)) => (-x, y))
  expect (west_side[west_side.size - 1].1 - height - length).abs() <= 0.001
  for at in 1..west_side.size {
    ((_, y_before), (x, y)) = (west_side[at - 1], west_side[at])
    expect (x + half_width * (from_pole + y / radius).sin()).abs() <= slack
    expect 0.0 < y - y_before <= radius * 1.0.to_radians() + 0.001
  }
}

// In millimeters, the largest nearly fills A4 along with the widest tab.
type WidthThatFitsWithTab = Int where 1 <= it <= 169

test "at any size, the east tab narrows with its gore, and the one below follows its edges" (
  paper: Paper,
  count: gores.Count,
  few: FewGores,
  width: WidthThatFitsWithTab,
  tab: TabLength,
) {
  for (gore_count, unit) in [(count, 10), (count, mm), (few, 10), (few, mm)] {
    diameter = width * unit * 360_000 / gores.width(gore_count, 0) * 113 / 355
    layout = Layout(paper, gore_count, diameter, tab)
    for part in [0, layout.parts / 2, max(layout.parts - 2, 0), layout.parts - 1] {
      expect_true_tabs(layout, gore_count - 1, part)
    }
  }
}

test "tabs are inside the margins, and clear of captions and of other strips" (
  paper: Paper,
  count: GoresToPack,
  diameter: DiameterToPack,
  tab: TabLength,
) {
  layout = Layout(paper, count, min(diameter, 50 * count) * mm, tab)
  for page in pages_in(printed(Booklet(layout, none, []))) { expect_room_for_strips(paper, page) }
}

test "tabs stay on a page that their strip fills" {
  // These are the widest gore, the tallest whole one, the tallest in two parts and the smallest.
  (count, diameter) = each((1, 54_112), (12, 165_520), (12, 305_570), (12, 305_580), (12, 1))
  layout = Layout(:a4, count, diameter, 20 * mm)
  for page in pages_in(printed(Booklet(layout, none, []))) { expect_room_for_strips(:a4, page) }
}

test "tabs add dashed black lines to a strip, and nothing else" (
  globe: Globe,
  is_shaded: Bool,
  tab: TabLength,
) {
  (plain, tabbed) = (globe.svg(is_shaded), globe.svg(is_shaded, tab))
  expect not plain.contains(`class="tab"`) and not plain.contains("dash")

  (before, after) = (strips_in(plain), strips_in(tabbed))
  for at, strip in after {
    lines = drawing_of(strip)
    expect lines[0].starts_with(`<g fill="none" `)
    for line in lines.filter(each_line => each_line.contains(`class="tab"`)) {
      expect line.replace(between(line, ` d="`, `"`), "")
        == `<path class="tab" d="" stroke="black" stroke-width="0.15" stroke-dasharray="1 0.7"/>`
    }

    // The next test is for a globe that its tabs cut into more parts.
    if before.size == after.size {
      expect lines.filter(line => not line.contains(`class="tab"`)) == drawing_of(before[at])
    }
  }
}

test "a globe that takes one more part with tabs has the same size, coast and colors" (
  pole: Corner?,
  sketch: Sketch,
  start: Point,
  end: Point,
) {
  layout = Layout(:a4, 7, 320 * mm, 20 * mm)
  expect layout.parts == 3 and Layout(:a4, 7, 320 * mm).parts == 2

  top = pole.map(corner => corner.point())
  expect_drawn_whole(layout, top, start, end)

  coastlines = coastlines_of(sketch)
  strips = strips_in(printed(Booklet(layout, top, coastlines, true))).map(strip => copy strip)
  expect (strips[..3].sum(strip => height_of(strip)) - pi * 160.0).abs() <= 0.002
  expect_colors(Ball { strips, count: 7, diameter: 320 }, top, coastlines)
}
