// The straight line from a calf to its mother, at one moment. The words, the braid and the close
// view all go by it.
import ./day { Tick }
import ./pair { Pair }
import ./point { Point, millimeters_per_unit }

pub data Span { calf: Point, mother: Point }

pub fn Span.of(pair: Pair, now: Tick) -> Span {
  Span { calf: Point.of(pair.calf_spot_at(now)), mother: Point.of(pair.mother.spot_at(now)) }
}

// Neither is more than 100 m across or down from the corral's middle.
pub spec fn Span.is_on_the_map(self) -> Bool {
  @calf.x.abs() <= 1_000.0
    and @calf.y.abs() <= 1_000.0
    and @mother.x.abs() <= 1_000.0
    and @mother.y.abs() <= 1_000.0
}

pub fn Span.length(self) -> F64 { @calf.distance_to(@mother) }

// This rounds down, so it's under a whole number of millimeters just when the length is.
pub fn Span.millimeters(self) -> Size {
  Size((@length() * millimeters_per_unit).floor().to_int() else panic("a span is finite"))
}

expect Span { calf: Point { x: -10.0, y: 5.0 }, mother: Point { x: 20.0, y: 45.0 } }.millimeters()
  == 5_000

expect Span { calf: Point {}, mother: Point { x: 14.999 } }.millimeters() == 1_499
