// Helpers that several test files share.
import ./model
import ./sensors { Counts, Dip, Point, Pressure, Sensor }

pub fn points(pairs: [(Counts, Pressure)]) -> List<Point> {
  pairs.map(((raw, pressure)) => Point { raw, pressure })
}

pub fn modeled(all: [Point]) -> List<model.Reading> {
  all.map(point => model.Reading { raw: point.raw, pressure: point.pressure.units })
}

// A sensor with these ranges, and with no minimum spans or tolerance.
pub fn gauge(
  counts: (Counts, Counts) = (0, 1000),
  pressures: (Pressure, Pressure) = (-1, 10),
  allowed_dip: Dip = 0,
) -> Sensor {
  Sensor {
    name: "PT-1",
    min_raw: counts.0,
    max_raw: counts.1,
    min_pressure: pressures.0,
    max_pressure: pressures.1,
    allowed_dip,
    min_raw_span: 0,
    min_pressure_span: 0,
  }
}

pub fn widest_gauge() -> Sensor {
  gauge((-1_000_000_000_000, 1_000_000_000_000), (-1_000_000_000_000, 1_000_000_000_000))
}
