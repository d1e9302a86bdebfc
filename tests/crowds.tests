// The inputs that the tests draw. Labels from the whole range seldom both fit and collide, so each
// kind of crowd here is made to do both.

import labelrail { Importance, Label }

pub type Target = Int where -5 <= it <= 65
pub type SmallSize = Int where 0 <= it <= 20
pub type Rank = Int where 1 <= it <= 5
pub type ShortLength = Int where 0 <= it <= 60
pub type SmallGap = Int where 0 <= it <= 3
pub type SmallOverhang = Int where 0 <= it <= 30

pub type Crowd = List<(Target, SmallSize, Rank)> where it.size <= 9

pub fn small_labels(crowd: Crowd) -> List<Label> {
  crowd.map(((target, size, importance)) => Label { target, size, importance })
}

// Targets that are drawn freely are seldom equal, so these labels share a few.
pub type Spot = Int where 0 <= it <= 3
pub type TiedCrowd = List<(Spot, SmallSize, Rank)> where it.size <= 7

pub fn tied_labels(crowd: TiedCrowd, spacing: Int) -> List<Label> {
  crowd.map(((spot, size, importance)) => Label { target: spot * spacing, size, importance })
}

// The other crowds go out to the limits of the numbers.
pub const limit = 1_000_000_000_000

pub table Weight | importance: Importance {
  least          | 1
  almost_least   | 2
  almost_most    | 9_999_999_999
  most           | 10_000_000_000
}

pub type WeightedCrowd = List<(Target, SmallSize, Weight)> where it.size <= 7

pub fn far_labels(crowd: WeightedCrowd) -> List<Label> {
  crowd.map(((offset, size, weight)) => Label {
    target: limit - 5 - offset,
    size,
    importance: weight.importance,
  })
}

pub type Twentieths = Int where -20 <= it <= 20
pub type FewTwentieths = Int where 0 <= it <= 6
pub type Jitter = Int where 0 <= it <= 3
pub type HugeCrowd = List<(Twentieths, FewTwentieths, Jitter, Weight)> where it.size <= 7

pub fn huge_labels(crowd: HugeCrowd) -> List<Label> {
  crowd.map(((target, size, jitter, weight)) => Label {
    target: target * (limit / 20) - target.sign() * jitter,
    size: size * (limit / 20) + jitter,
    importance: weight.importance,
  })
}
