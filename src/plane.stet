// What all the curves share: points, lines, angles and the range of numbers that they may have.

// Why a number was refused, or why an answer can't be given.
pub type Problem = not_finite

pub Problem is Shown {
  fn text(self) -> Text {
    match self {
      :not_finite => "a number is infinite or NaN"
    }
  }
}
