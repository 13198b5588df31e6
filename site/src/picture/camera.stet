// Fits the land into a canvas of any shape. The painter and the pointer share this.
import ./brush { Point, point }

// The part of the land that always shows.
const land_width = 770.0
const land_height = 1000.0

pub data Camera { scale: F64, origin: Point }

pub fn Camera.new(width: F64, height: F64) -> Camera {
  scale = min(width / land_width, height / land_height)
  Camera { scale, origin: point(width / 2.0, height - land_height * scale) }
}

pub fn Camera.land_point(self, x: F64, y: F64) -> Point { (point(x, y) - @origin) / @scale }

expect Camera(2000.0, 500.0).land_point(1050.0, 500.0) == point(100.0, 1000.0)
expect Camera(385.0, 600.0).land_point(0.0, 100.0) == point(-385.0, 0.0)
