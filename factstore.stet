// A read-only store of facts such as ("Delft", "lies in", "South Holland").
//
// A Builder packs facts into an image, which is a list of bytes that you can save. A Store reads an
// image in place, without unpacking it.

pub module

import ./image/builder
import ./image/damage
import ./image/image { Image }

pub type Builder = builder.Builder
pub type TooManyFacts = builder.TooManyFacts
pub type Damaged = damage.Damaged

// A store borrows its image.
pub type Store { image: Image }

pub fn open(bytes: [u8]) -> Store fails Damaged { Store { image: image.read(bytes) } }

// Returns the number of distinct facts.
pub fn Store.fact_count(self) -> Size { @image.layers.objects.size }
