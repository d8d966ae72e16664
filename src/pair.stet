// A round has two lots, A and B, and so two of everything that belongs to a lot.
import json { Json }

pub type Side = a | b
pub Side is Json

pub data Pair<T> { a: T, b: T }
pub Pair<T: Json> is Json

pub fn Pair.at<T>(self, side: Side) -> edit T {
  match side {
    :a => @a
    :b => @b
  }
}

pub fn Pair.of<T>(make: fn(Side) -> T) -> Pair<T> { Pair { a: make(:a), b: make(:b) } }
