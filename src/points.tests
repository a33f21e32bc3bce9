// Helpers that several test files share.
import ./sensors { Counts, Point, Pressure }

pub fn points(pairs: [(Counts, Pressure)]) -> List<Point> {
  pairs.map(((raw, pressure)) => Point { raw, pressure })
}
