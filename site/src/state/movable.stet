// The things on the map that can be chosen and dragged, and a press on one.
import ../rules/course { Sign }
import ../rules/geometry { Point }
import ../rules/obstacle { Obstacle }

pub type Movable = sign(id: Int) | obstacle(id: Int)

// `anchor` is the point that a drag moves, which is a sign's spot or an obstacle's north-west
// corner.
pub data Press { thing: Movable, anchor: Point, pointer: PointerEvent }

pub fn Press.on_sign(sign: Sign, pointer: PointerEvent) -> Press {
  Press { thing: :sign(sign.id), anchor: sign.at, pointer }
}

pub fn Press.on_obstacle(obstacle: Obstacle, pointer: PointerEvent) -> Press {
  Press { thing: :obstacle(obstacle.id), anchor: obstacle.at, pointer }
}
