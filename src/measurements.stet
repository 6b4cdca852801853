// What's known of the feet that are to be sized.
import ./length { Length }
import ./pair { Pair }

pub type Feet = one(Length) | two(Pair)
pub data Measurements { feet: Feet, girth: Length? }

// One foot is sized as a pair of two feet of its length.
pub fn Feet.as_pair(self) -> Pair {
  match self {
    :one(length) => Pair { left: length, right: length }
    :two(pair) => pair
  }
}
