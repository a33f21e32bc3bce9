import ./curves
import ./helpers { points, widest_gauge }

fn file_for(readings: [Point]) -> Text { table_file(curves.fit(widest_gauge(), readings)) }

test "values around zero keep their signs" {
  expect file_for(points([(-20, -10), (-10, -0.5), (-1, -0.000001), (0, 0), (1, 0.000001)]))
    == "raw,pressure\n-20,-10\n-10,-0.5\n-1,-0.000001\n0,0\n1,0.000001\n"
}

test "only the zeros that end a fraction are dropped" {
  expect file_for(points([(10, 0.0101), (100, 10.05), (1000, 100), (10_000, 100.1)]))
    == "raw,pressure\n10,0.0101\n100,10.05\n1000,100\n10000,100.1\n"
}

test "values at the limits are written in full" {
  readings = points([
    (-1_000_000_000_000, -1_000_000_000_000),
    (-999_999_999_999, -999_999_999_999.999999),
    (999_999_999_999, 999_999_999_999.999999),
    (1_000_000_000_000, 1_000_000_000_000),
  ])

  expect file_for(readings) == """
    raw,pressure
    -1000000000000,-1000000000000
    -999999999999,-999999999999.999999
    999999999999,999999999999.999999
    1000000000000,1000000000000

    """
}
