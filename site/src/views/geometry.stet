// Where things go in the picture. Angles are in degrees, clockwise from north.
import math { tau }
import ../hex { Cell }

pub const cell_width = 100.0
pub const row_height = 86.6

pub data Point { x: F64, y: F64 }

pub fn Point.text(self) -> Text { "{@x.to_fixed(1)} {@y.to_fixed(1)}" }

pub fn center(cell: Cell) -> Point {
  Point { x: cell_width * (F64(cell.q) + F64(cell.r) / 2.0), y: row_height * F64(cell.r) }
}

pub fn polar(angle: F64, radius: F64) -> Point {
  Point { x: radius * sine(angle), y: -radius * sine(angle + 90.0) }
}

pub fn sine(angle: F64) -> F64 { (angle * tau / 360.0).sin() }

pub fn hexagon(radius: F64) -> Text {
  outline(List.filled_by(6, corner => polar(60.0 * F64(corner), radius)))
}

// A soft, uneven hexagon that lies the same way as the shore. Each phase gives another.
pub fn puddle(radius: F64, phase: F64) -> Text {
  outline(List.filled_by(120, i => {
    angle = 3.0 * F64(i)
    corners = 0.045 * (1.0 - sine(6.0 * angle + 90.0))
    wobble = 0.014 * sine(5.0 * angle + phase) + 0.009 * sine(13.0 * angle + 2.0 * phase)
    polar(angle, radius * (1.0 + corners + wobble))
  }))
}

fn outline(points: [Point]) -> Text { "M{points.map(point => point.text()).join("L")}Z" }

// The angle of a facing that takes the least turning from where a crab is now.
pub fn nearest_angle(current: Int, facing: Int) -> Int {
  current + (60 * facing - current + 180).floor_mod(360) - 180
}

expect nearest_angle(0, 5) == -60 and nearest_angle(300, 0) == 360
