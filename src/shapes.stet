// The size and reach that the options ask of every table. A sensor's `fitted` breakpoints are
// thinned to those that are `kept`, and extending those gives its table's `rows`.
import ./extending { extended }
import ./sensors { Point, Sensor }
import ./thinning { MaxBreakpoints }

pub data Shape { max_breakpoints: MaxBreakpoints? = none, extends: Bool = false }
  where leaves_room(max_breakpoints, extends)

// Extending sets two rows aside, and a fit needs two of its own.
pub fn leaves_room(max_breakpoints: MaxBreakpoints?, extends: Bool) -> Bool {
  if extends and max_breakpoints is some(most) { most >= 4 } else { true }
}

// Returns how many of the fitted breakpoints may be kept.
pub fn Shape.room_for_fit(self) -> MaxBreakpoints? {
  claim if @extends and @max_breakpoints is some(most) {
    result is some(room) and room + 2 == most
  } else {
    result == @max_breakpoints
  }

  if @extends and @max_breakpoints is some(most) { most - 2 } else { @max_breakpoints }
}

pub fn Shape.rows(self, kept: [Point], sensor: Sensor) -> List<Point> {
  proved require extending.can_extend(kept, sensor)
  claim if @extends { result == extended(kept, sensor) } else { result == kept }

  if @extends { extended(kept, sensor) } else { kept }
}
