// A rectangle of floor that's square to the fences.
import ./geometry { Point }

// The fields say where its four edges are.
pub data Area { west: Int, east: Int, north: Int, south: Int }

// The edges count.
pub fn Area.holds(self, at: Point) -> Bool { @west <= at.x <= @east and @north <= at.y <= @south }
