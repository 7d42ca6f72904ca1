// A reader who looks for the lazy way to each marker, with only the key's SVG text. This calls none
// of the program's code, and works in floats.
import math { tau }
import ./reader { Disc, Spot }
import ./viewer

// The map is cut into rows that are one unit high. A run is a part of a row with no fog or shore.
data Run { left: F64, right: F64, is_land: Bool }

// The fog is shrunk by this much, so that no gap in it is too narrow for the rows.
const shrinkage = 1.0

// Each row lies askew of whole numbers, so that it never meets the coast at a corner.
fn row_height(row: Int) -> F64 { F64(row) + 0.37 }

fn row_at(y: F64) -> Int { y.floor().to_int() else panic("no row") }

// Something that a row meets, from left to right.
type Event = shore | fog_begins | fog_ends | frame

fn runs_by_row(key: Str, width: F64) -> List<List<Run>> {
  var events = List.filled_by(row_at(width), _ => List<(F64, Event)>())
  outline = reader.lines(key, "coast")[0]
  for i, p in outline {
    q = outline[(i + 1) % outline.size]
    for row in row_at(min(p.y, q.y))..row_at(max(p.y, q.y)) {
      events[row].push((p.x + (q.x - p.x) * (row_height(row) - p.y) / (q.y - p.y), :shore))
    }
  }

  for Disc { center, radius, .. } in reader.discs(key, "fog") {
    for row in max(row_at(center.y - radius), 0)..min(row_at(center.y + radius), events.size) {
      half = ((radius - shrinkage).powi(2) - (row_height(row) - center.y).powi(2)).sqrt()
      if half > 0.0 {
        events[row].push((center.x - half, :fog_begins))
        events[row].push((center.x + half, :fog_ends))
      }
    }
  }

  events.map(met => {
    var runs = List<Run>(), left = 0.0, is_land = false, puffs = 0
    for (x, event) in (met + [(width, :frame)]).sorted_by(each => each.0) {
      if puffs == 0 and left < x { runs.push(Run { left, right: x, is_land }) }
      left = max(x, 0.0)
      match event {
        :shore => is_land = not is_land
        :fog_begins => puffs += 1
        :fog_ends => puffs -= 1
        :frame => break
      }
    }

    runs
  })
}

fn run_at(rows: [List<Run>], spot: Spot) -> (Int, Int) {
  row = row_at(spot.y)
  (row, rows[row].find_where(run => run.left <= spot.x <= run.right) else panic("it's in the fog"))
}

// The fewest shores that a way from the frame or the ship crosses, for each marker.
pub fn fewest_shores(key: Str) -> List<Int> {
  width = viewer.map_of(key).width
  rows = runs_by_row(key, width)
  var waiting: List<(Int, Int)> = [run_at(rows, reader.ship(key))]
  for row, runs in rows {
    for i, run in runs {
      if row == 0 or row == rows.size - 1 or run.left == 0.0 or run.right == width {
        waiting.push((row, i))
      }
    }
  }

  var fewest = rows.map(runs => List<Int?>.filled(runs.size, none)), count = 0
  while not waiting.is_empty() {
    var later = List<(Int, Int)>()
    while waiting.pop() is some((row, i)) {
      if fewest[row][i] is not none { continue }
      fewest[row][i] = count
      run = rows[row][i]
      for near in max(row - 1, 0)..min(row + 2, rows.size) {
        for j in rows[near].partition_point(other => other.right < run.left)..rows[near].size {
          other = rows[near][j]
          if other.left > run.right { break }
          if other.is_land == run.is_land { waiting.push((near, j)) } else { later.push((near, j)) }
        }
      }
    }

    waiting = later
    count += 1
  }

  reader.discs(key, "markers").map(marker => {
    (row, i) = run_at(rows, marker.center)
    fewest[row][i] else panic("there's no way to a marker")
  })
}

// Returns true if a straight line from the spot reaches the frame, or the circle around the ship,
// with no fog on the way. It tries a line between each two angles at which the view can change.
pub fn has_clear_line(puzzle: Str, spot: Spot) -> Bool {
  picture = viewer.map_of(puzzle)
  (puffs, width) = (reader.discs(puzzle, "fog"), picture.width)
  ship = Disc { center: reader.ship(puzzle), radius: picture.ship_reach(), fill: "" }

  var angles = List.filled_by(3600, i => tau * F64(i) / 3600.0)
  for disc in puffs + [ship] {
    bearing = (disc.center.y - spot.y).atan2(disc.center.x - spot.x)
    spread = (disc.radius / disc.center.distance(spot)).asin()
    angles.extend([bearing - spread, bearing + spread].map(angle => (angle + tau) % tau))
  }

  angles.sort_by(angle => angle)
  for i, angle in angles {
    between = (angle + (angles.get(i + 1) else tau)) / 2.0
    (dx, dy) = (between.cos(), between.sin())
    to_frame =
      min(max(-spot.x / dx, (width - spot.x) / dx), max(-spot.y / dy, (width - spot.y) / dy))
    length = min(to_frame, distance_to(ship, spot, dx, dy))
    if puffs.all(puff => distance_to(puff, spot, dx, dy) >= length) { return true }
  }

  false
}

// How far a line in this direction goes before it enters the disc.
fn distance_to(disc: Disc, from: Spot, dx: F64, dy: F64) -> F64 {
  (x, y) = (disc.center.x - from.x, disc.center.y - from.y)
  (along, across) = (x * dx + y * dy, x * dy - y * dx)
  if along < 0.0 or across.abs() >= disc.radius { return F64.infinity() }
  along - (disc.radius * disc.radius - across * across).sqrt()
}
