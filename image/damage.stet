// Why an image was refused.

pub type Damaged = not_an_image | unknown_version(u8) | bad_checksum | malformed

Damaged is Shown {
  fn text(self) -> Text {
    match self {
      :not_an_image => "this isn't the image of a fact store"
      :unknown_version(version) => "the image has format {version}, which this package can't read"
      :bad_checksum => "the image has been changed or cut short"
      :malformed => "the image's parts don't fit together"
    }
  }
}

// Refuses the image unless something that's true of every built image is true of it.
pub fn insist(holds: Bool) fails Damaged {
  claim succeeds == holds

  if not holds { fail :malformed }
}
