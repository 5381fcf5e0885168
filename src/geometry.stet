// Points and rectangles on the screen.
import ./screen

pub type X = Int where 0 <= it < screen.width
pub type Y = Int where 0 <= it < screen.height
pub data Point { x: X, y: Y }

// Both corners are inside it.
pub data Area { left: X, top: Y, right: X, bottom: Y } where left <= right and top <= bottom

pub fn Area.width(self) -> Int { @right - @left + 1 }
pub fn Area.height(self) -> Int { @bottom - @top + 1 }

pub fn Area.overlaps(self, other: Area) -> Bool {
  @left <= other.right and other.left <= @right and @top <= other.bottom and other.top <= @bottom
}

pub fn Area.holds(self, inner: Area) -> Bool {
  @left <= inner.left and inner.right <= @right and @top <= inner.top and inner.bottom <= @bottom
}
