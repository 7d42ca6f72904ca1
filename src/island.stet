// A coast and a ship on their map, which stay as they are while markers and fog are tried on it.
import random
import ./coast { Coast }
import ./geometry { Point }
import ./growth { MapSize }

// The open water between the ship's picture and the frame.
const ship_margin = 25

// The map's frame runs from 0 to `width`. The ship is drawn within `ship_radius` of its spot.
pub data Island { shore: Coast, width: Int, ship: Point, ship_radius: Int }

pub fn ship_radius_for(size: MapSize) -> Int { 70 + 2 * size }

pub fn Island.has_size(self, size: MapSize) -> Bool {
  @width == growth.map_width(size) and @ship_radius == ship_radius_for(size)
}

// Returns none if the coast that grew isn't fit for a puzzle.
pub fn Island.grow(size: MapSize, edit rng: random.Rng) -> Island? {
  claim if result is some(island) { island.has_size(size) }

  shore = try growth.grow(size, edit rng)
  width = growth.map_width(size)

  // The island is rounded, so there's always open sea in the map's corners.
  inset = ship_radius_for(size) + ship_margin
  Island {
    shore,
    width,
    ship: Point { x: inset, y: width - inset },
    ship_radius: ship_radius_for(size),
  }
}
