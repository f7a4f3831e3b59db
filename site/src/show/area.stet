// An upright box on the screen, in CSS pixels from the top left corner.
import vectors { vec2 }
import ../render/camera { Point }

pub data Area { left: F64, top: F64, right: F64, bottom: F64 }

pub fn Area.center(self) -> Point { vec2(@left + @right, @top + @bottom) / 2.0 }

pub fn Area.overlaps(self, other: Area) -> Bool {
  @left < other.right and other.left < @right and @top < other.bottom and other.top < @bottom
}

pub fn square(at: Point, reach: F64) -> Area {
  Area { left: at.x - reach, top: at.y - reach, right: at.x + reach, bottom: at.y + reach }
}
