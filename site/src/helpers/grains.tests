// Grains that several tests follow. Each is named by its home.
import ../geometry { Point }

pub const petal = Point { x: 713, y: -296 }
