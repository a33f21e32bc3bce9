// Chooses which of a fit's breakpoints to keep, when the gateway can't hold them all.
import ./distances { distance, form_a_curve, largest_error }
import ./pooling
import ./sensors { Millionths, Point }

pub type MaxBreakpoints = Int where 2 <= it <= 1024

// No breakpoint was moved or invented, and the first and last were kept.
pub spec fn is_taken_from(kept: [Point], fit: [Point]) -> Bool {
  kept.first() == fit.first()
    and kept.last() == fit.last()
    and every point in kept { fit.has(point) }
}

// A breakpoint that a candidate leaves out, by its position in the fit.
data Omission { at: Int, distance: Millionths }

// The part of a candidate between two neighboring breakpoints, by their positions in the fit.
// Adding a breakpoint changes only one segment, so the others needn't be measured again.
data Segment { start: Int, end: Int, furthest: Omission?, largest_error: Millionths }

spec fn lies_in(segment: Segment, fit: [Point]) -> Bool {
  0 <= segment.start < segment.end < fit.size
    and if segment.furthest is some(omission) { segment.start < omission.at < segment.end }
}

// The segments run from the fit's first breakpoint to its last, in order.
spec fn form_a_candidate(segments: [Segment], fit: [Point]) -> Bool {
  segments.first()?.start == 0
    and segments.last()?.end == fit.size - 1
    and (every segment in segments { lies_in(segment, fit) })
    and every i in 0..segments.size {
      every j in i + 1..segments.size { segments[i].end <= segments[j].start }
    }
}

fn breakpoints_of(segments: [Segment], fit: [Point]) -> List<Point> {
  proved require form_a_curve(fit) and form_a_candidate(segments, fit)
  claim result.size == segments.size + 1 and form_a_curve(result) and is_taken_from(result, fit)

  segments.map(segment => fit[segment.start]) + [fit[fit.size - 1]]
}

// `ordered` has the readings in order of counts. The outer segments get those beyond the fit's
// ends.
fn measure(fit: [Point], ordered: [Point], start: Int, end: Int) -> Segment {
  proved require form_a_curve(fit) and 0 <= start < end < fit.size

  (low, high) = (fit[start], fit[end])
  line = [low, high]
  from = if start == 0 { 0 } else { ordered.partition_point(reading => reading.raw < low.raw) }
  count = ordered[from..].partition_point(reading => end == fit.size - 1 or reading.raw < high.raw)
  furthest = fit[start + 1..end].find_max_by(point => distance(point, line)).map(offset => {
    at = start + 1 + offset
    Omission { at, distance: distance(fit[at], line) }
  })

  Segment { start, end, furthest, largest_error: largest_error(ordered[from..from + count], line) }
}

// Each candidate adds the breakpoint that's furthest from the one before. More breakpoints can fit
// the readings worse, so this returns the best candidate, which may not be the last.
pub fn thinned(fit: [Point], readings: [Point], limit: MaxBreakpoints?) -> List<Point> {
  proved require form_a_curve(fit)
  claim if limit is some(most) and fit.size > most {
    2 <= result.size <= most
  } else {
    result == fit
  }

  claim form_a_curve(result) and is_taken_from(result, fit)

  most = limit else return fit
  if fit.size <= most { return fit }

  ordered = pooling.in_fitting_order(readings)
  var segments: List<Segment> = [measure(fit, ordered, 0, fit.size - 1)]
  var best = breakpoints_of(segments, fit), least_error = segments[0].largest_error
  while segments.size + 1 < most and least_error > 0 {
    invariant form_a_candidate(segments, fit)

    // A tie goes to the first, which is the lowest in counts. A segment with nothing to add is
    // last.
    at = segments.find_max_by(segment => segment.furthest?.distance else -1)
      else panic("there's always a segment")
    Segment { start, end, furthest, .. } = segments[at]
    added = furthest else panic("a candidate is shorter than the fit")
    segments[at] = measure(fit, ordered, start, added.at)
    segments.insert(at + 1, measure(fit, ordered, added.at, end))

    error = segments.map(segment => segment.largest_error).max() else 0
    if error < least_error {
      best = breakpoints_of(segments, fit)
      least_error = error
    }
  }

  best
}
