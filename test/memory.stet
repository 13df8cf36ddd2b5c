// A build has to fit in memory that's in proportion to what it holds: a few bytes for each fact
// that's added, and a few times the image. A limit counts room that's set aside and never used,
// too.
import factstore { Builder }
import random
import tasks
import ./support/checking { check }

const added = 1 << 23
const bytes_per_fact = 5

// A builder's batches and parts take this much, however few its facts are.
const working_room = 32 << 20

// How many names each part of a fact is drawn from. Few names mean many repeats.
data Shape { subjects: Int, relations: Int, objects: Int }

fn main() {
  for seed in 0..8 {
    var rng = random.new(seed)
    shape = Shape {
      subjects: 64 << rng.below(8),
      relations: 1 << rng.below(8),
      objects: 1 << rng.below(8),
    }

    image = build(shape)
    limits = tasks.Limits { memory: working_room + bytes_per_fact * added + 3 * image.size }
    is_same = tasks.isolated(limits, () => build(shape) == image)
    check(is_same, "the image that's built under a limit")
  }
}

fn build(shape: Shape) -> List<u8> {
  names = List.filled_by(max(shape.subjects, max(shape.relations, shape.objects)), i => "name {i}")
  var builder = Builder.new(), rng = random.new(0)
  for i in 0..added {
    subject = i * shape.subjects / added
    builder.add(names[subject], names[rng.below(shape.relations)], names[rng.below(shape.objects)])
  }

  builder.finish()
}
