// Gives a builder all the facts that it takes, of which few are distinct. It needs over 2 GB, and
// a minute or so. Build it with `stet build slow/most_facts.stet -o tmp/most_facts`.
import factstore { Builder, TooManyFacts }

const most_facts = (1 << 31) - 1

fn main() {
  subjects = List.filled_by(1000, i => "lamp {i}")
  var builder = Builder.new(), is_refused = false
  for i in 0..most_facts {
    builder.add(subjects[i / 4096 % subjects.size], "is", if i % 2 == 0 { "on" } else { "off" })
  }

  builder.add("one", "too", "many") catch TooManyFacts(_) { is_refused = true }
  if not is_refused { panic("wrong: a fact past the limit was taken") }

  image = builder.finish()
  if factstore.open(image).fact_count() != 2 * subjects.size { panic("wrong: the number of facts") }
}
