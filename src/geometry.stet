// Exact geometry on whole numbers. Every rule about a puzzle is decided here, and the pictures show
// these same numbers, so rounding can't come between a check and what a reader sees.
part proofs/geometry

// The largest map fits within this, and the square of an area still fits in an Int.
pub type Coordinate = Int where 0 <= it <= 30_000
pub type Distance = Int where 0 <= it <= 30_000

pub data Point { x: Coordinate, y: Coordinate }
pub data Segment { from: Point, to: Point }

pub fn Point.nearest(x: F64, y: F64) -> Point {
  Point { x: nearest_coordinate(x), y: nearest_coordinate(y) }
}

fn nearest_coordinate(value: F64) -> Coordinate {
  value.round().to_int(0, 30_000) else panic("a point is off the largest map")
}

pub fn Point.squared_distance(self, other: Point) -> Int {
  (@x - other.x) * (@x - other.x) + (@y - other.y) * (@y - other.y)
}

// Returns true if the two points are less than `distance` apart.
pub fn Point.is_within(self, distance: Distance, other: Point) -> Bool {
  @squared_distance(other) < distance * distance
}

pub fn Segment.squared_length(self) -> Int { @from.squared_distance(@to) }

// The point that's nearest to this fraction of the way along.
pub fn Segment.point_at(self, fraction: F64) -> Point {
  Point.nearest(
    F64(@from.x) + fraction * F64(@to.x - @from.x),
    F64(@from.y) + fraction * F64(@to.y - @from.y),
  )
}

// The dot product of the two segments' directions.
pub fn Segment.dot(self, other: Segment) -> Int {
  (@to.x - @from.x) * (other.to.x - other.from.x) + (@to.y - @from.y) * (other.to.y - other.from.y)
}

// Positive on one side of the segment's line, negative on the other, and 0 on the line itself.
pub fn Segment.side_of(self, point: Point) -> Int {
  (@to.x - @from.x) * (point.y - @from.y) - (@to.y - @from.y) * (point.x - @from.x)
}

// Returns true if `other` is wholly on one side of this segment's line.
pub fn Segment.has_beside(self, other: Segment) -> Bool {
  first = @side_of(other.from)
  second = @side_of(other.to)
  (first > 0 and second > 0) or (first < 0 and second < 0)
}

// Returns true if the ends of `other` are on opposite sides of this segment's line.
pub fn Segment.splits(self, other: Segment) -> Bool {
  first = @side_of(other.from)
  second = @side_of(other.to)
  (first > 0 and second < 0) or (first < 0 and second > 0)
}

pub fn Segment.has_box_apart_from(self, other: Segment) -> Bool {
  max(@from.x, @to.x) < min(other.from.x, other.to.x)
    or max(other.from.x, other.to.x) < min(@from.x, @to.x)
    or max(@from.y, @to.y) < min(other.from.y, other.to.y)
    or max(other.from.y, other.to.y) < min(@from.y, @to.y)
}

// Returns true if the two segments have no point in common.
pub fn Segment.misses(self, other: Segment) -> Bool {
  @has_box_apart_from(other) or @has_beside(other) or other.has_beside(self)
}

// Returns true if each segment passes through the other. Two that only touch neither cross nor
// miss.
pub fn Segment.crosses(self, other: Segment) -> Bool { @splits(other) and other.splits(self) }

// Returns true if every point of the segment is at least `distance` from `center`.
pub fn Segment.keeps_away(self, center: Point, distance: Distance) -> Bool {
  along = @dot(Segment { from: @from, to: center })
  if along <= 0 { return not @from.is_within(distance, center) }
  if along >= @squared_length() { return not @to.is_within(distance, center) }

  across = @side_of(center)
  across * across >= distance * distance * @squared_length()
}

// The coordinates of the point that's `part / whole` of the way along a segment, times `whole`.
pub spec fn scaled_x(segment: Segment, part: Int, whole: Int) -> Int {
  segment.from.x * (whole - part) + segment.to.x * part
}

pub spec fn scaled_y(segment: Segment, part: Int, whole: Int) -> Int {
  segment.from.y * (whole - part) + segment.to.y * part
}

pub spec fn is_same_point(a: Segment, b: Segment, s: Int, t: Int, whole: Int) -> Bool {
  scaled_x(a, s, whole) == scaled_x(b, t, whole) and scaled_y(a, s, whole) == scaled_y(b, t, whole)
}

pub spec fn square(n: Int) -> Int { n * n }

pub spec fn scaled_squared_distance(segment: Segment, part: Int, whole: Int, center: Point) -> Int {
  square(scaled_x(segment, part, whole) - center.x * whole)
    + square(scaled_y(segment, part, whole) - center.y * whole)
}

// Wherever you stop along each of two segments that miss, you're at two different points.
pub proof fn missing_segments_share_no_point(a: Segment, b: Segment, s: Int, t: Int, whole: Int) {
  require a.misses(b), whole > 0, 0 <= s <= whole, 0 <= t <= whole
  claim not is_same_point(a, b, s, t, whole)

  if a.has_box_apart_from(b) {
    boxes_apart_share_no_point(a, b, s, t, whole)
  } else if a.has_beside(b) {
    line_never_reaches_what_is_beside_it(a, b, s, t, whole)
  } else {
    line_never_reaches_what_is_beside_it(b, a, t, s, whole)
  }
}

// Two segments that cross do meet, at a point that's between the ends of each.
pub proof fn crossing_segments_share_a_point(a: Segment, b: Segment) {
  require a.crosses(b)

  spec s = b.side_of(a.from).abs()
  spec t = a.side_of(b.from).abs()
  spec whole = (b.side_of(a.from) - b.side_of(a.to)).abs()
  claim 0 < s < whole and 0 < t < whole and is_same_point(a, b, s, t, whole)
}

// Wherever you stop along a segment that keeps away from a center, you're that far from it.
pub proof fn no_point_comes_closer(
  segment: Segment,
  center: Point,
  distance: Distance,
  part: Int,
  whole: Int,
) {
  require segment.keeps_away(center, distance), whole > 0, 0 <= part <= whole
  claim scaled_squared_distance(segment, part, whole, center) >= square(distance) * square(whole)

  spec ux = segment.to.x - segment.from.x
  spec uy = segment.to.y - segment.from.y
  spec vx = center.x - segment.from.x
  spec vy = center.y - segment.from.y
  spec along = segment.dot(Segment { from: segment.from, to: center })
  if along <= 0 {
    nearest_at_start(ux, uy, vx, vy, part, whole, square(distance))
  } else if along >= segment.squared_length() {
    spec rest = whole - part
    nearest_at_start(-ux, -uy, vx - ux, vy - uy, rest, whole, square(distance))
  } else {
    nearest_in_middle(ux, uy, vx, vy, part, whole, square(distance))
  }
}
