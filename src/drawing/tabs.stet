// Draws the flaps that a strip's neighbors are glued over.
part of drawing

fn Strip.tabs(self) -> List<Html> {
  length = F64(@tab else return []) / F64(mm)
  var paths: List<Text> = [@east_tab_path(length)]
  if @band.south > -quarter_turn { paths.push(@south_tab_path(length)) }

  paths.map(path => """
    <path class="tab" d="{path}" stroke="black" stroke-width="{outline_width}" stroke-dasharray="1 0.7"/>

    """)
}

// Returns the free edges of the tab on the east. It's drawn as if the gore were `width` millimeters
// wider on that side, so it narrows as the gore does.
fn Strip.east_tab_path(self, width: F64) -> Text {
  northeast = Point { latitude: @band.north, longitude: @east() }
  southeast = Point { latitude: @band.south, longitude: @east() }
  outer_edge = F64(@east()) + width / @mm_per_millidegree()
  var path = "{@move_to(northeast)}L{@coordinates(F64(@band.north), outer_edge)}"
  each_step(
    northeast,
    southeast,
    (latitude, _) => path.add("L{@coordinates(latitude, outer_edge)}"),
  )
  "{path}L{@coordinates(F64(@band.south), F64(@east()))}"
}

// Returns the free edges of the tab below a cut. On a very large globe it's under a millidegree
// deep, so its corners can't be Points.
fn Strip.south_tab_path(self, depth: F64) -> Text {
  angle = depth / @mm_per_millidegree()
  steps = (angle / F64(max_step)).ceil().to_int() else panic("a tab's depth is finite")
  latitudes = List.filled_by(steps + 1, step => F64(@band.south) - angle * F64(step) / F64(steps))
  west_side = latitudes.map(latitude => @coordinates(latitude, F64(@west())))
  east_side = latitudes.reversed().map(latitude => @coordinates(latitude, F64(@east())))
  "M{(west_side + east_side).join("L")}"
}
