// Why an image was refused.

pub type Damaged = malformed

Damaged is Shown {
  fn text(self) -> Text {
    match self {
      :malformed => "the image's parts don't fit together"
    }
  }
}

// Refuses the image unless something that's true of every built image is true of it.
pub fn insist(holds: Bool) fails Damaged {
  claim succeeds == holds

  if not holds { fail :malformed }
}
