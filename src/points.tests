// Helpers that several test files share.
import ./model
import ./sensors { Counts, Point, Pressure }

pub fn points(pairs: [(Counts, Pressure)]) -> List<Point> {
  pairs.map(((raw, pressure)) => Point { raw, pressure })
}

pub fn modeled(all: [Point]) -> List<model.Reading> {
  all.map(point => model.Reading { raw: point.raw, pressure: point.pressure.units })
}
