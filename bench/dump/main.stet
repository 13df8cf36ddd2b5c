// Times building, opening and questioning a dump of reference data. Its argument is the number of
// subjects, which have about ten facts each. With `shuffled` after it, a subject's facts are added
// far apart. The time that it takes to make up the names isn't counted.
import factstore { Builder, Fact, Pattern, Role, Store }
import random
import ./facts { Facts }

// Which parts of a fact a pattern gives.
table Shape | has_subject: Bool | has_relation: Bool | has_object: Bool {
  s         | true              | false              | false
  sr        | true              | true               | false
  so        | true              | false              | true
  sro       | true              | true               | true
  r         | false             | true               | false
  o         | false             | false              | true
  ro        | false             | true               | true
}

fn main() -> u8 {
  args = Env.args()
  subject_count = args.first()?.to_int() else return usage()
  is_shuffled = args.size == 2 and args[1] == "shuffled"
  if subject_count < 1 or args.size > 1 + Int(is_shuffled) { return usage() }

  var report = Report {}
  image = build(edit report, subject_count, is_shuffled)
  start = Clock.monotonic()
  store = factstore.open(image)
  report.line("open", Clock.monotonic() - start, "{store.fact_count()} facts")
  ask_patterns(edit report, store, subject_count)
  ask_joins(edit report, store)
  report.line("total", report.total, "")
  0
}

fn usage() -> u8 {
  Log.line("usage: dump SUBJECTS [shuffled]")
  2
}

fn build(edit report: Report, subject_count: Int, is_shuffled: Bool) -> List<u8> {
  var builder = Builder.new(), batch = Facts.new(), adding = 0s
  rounds = if is_shuffled { facts.max_facts_per_subject } else { 2 }
  for round in 0..rounds {
    for subject in 0..subject_count {
      for which in 0..facts.count_on(subject) {
        // Even in order, one fact in 50 comes late.
        due = if is_shuffled { which } else { Int((subject + which) % 50 == 0) }
        if due == round { batch.push(subject, which, subject_count) }
      }

      if batch.count() >= 1000 { adding += add_all(edit builder, edit batch) }
    }
  }

  adding += add_all(edit builder, edit batch)
  report.line("add", adding, "")
  start = Clock.monotonic()
  image = builder.finish()
  checksum = image.load_le32(image.size - 4)
  report.line("finish", Clock.monotonic() - start, "{image.size} bytes, checksum {checksum}")
  image
}

fn add_all(edit builder: Builder, edit batch: Facts) -> Duration {
  start = Clock.monotonic()
  for i in 0..batch.count() {
    builder.add(batch.subject(i), batch.relation(i), batch.object(i))
  }

  batch.clear()
  Clock.monotonic() - start
}

fn ask_patterns(edit report: Report, store: Store, subject_count: Int) {
  var asker = Asker { rng: random.new(1), subject_count }
  many = subject_count * 3 / 10
  for shape in Shape.all {
    asker.ask(edit report, "count", shape, many, (pattern, edit work) => {
      work.count += store.count(pattern)
    })
  }

  listings: List<(Shape, Int)> = [
    (:s, many),
    (:sr, many),
    (:so, many),
    (:sro, many),
    (:o, 500),
    (:ro, 500),
    (:r, 20),
  ]
  for (shape, times) in listings {
    asker.ask(edit report, "list", shape, times, (pattern, edit work) => {
      for fact in store.find(pattern) { work.read(fact) }
    })
  }

  start = Clock.monotonic()
  var work = Work {}
  for fact in store.find(Pattern {}) { work.read(fact) }
  report.line("list all", Clock.monotonic() - start, work.summary())
}

type Asker { rng: random.Rng, subject_count: Int }

// Times questions of one shape, whose names are drawn from the facts.
fn Asker.ask(
  edit self,
  edit report: Report,
  verb: Str,
  shape: Shape,
  times: Int,
  answer: fn(Pattern, edit Work),
) {
  var work = Work {}, drawn = Facts.new(), spent = 0s
  for done in 0..times by 1000 {
    drawn.clear()
    while drawn.count() < min(1000, times - done) {
      subject = @rng.below(@subject_count)
      which = @rng.below(facts.max_facts_per_subject)
      if which < facts.count_on(subject) { drawn.push(subject, which, @subject_count) }
    }

    start = Clock.monotonic()
    for i in 0..drawn.count() {
      pattern = Pattern {
        subject: if shape.has_subject { drawn.subject(i) } else { none },
        relation: if shape.has_relation { drawn.relation(i) } else { none },
        object: if shape.has_object { drawn.object(i) } else { none },
      }

      answer(pattern, edit work)
    }

    spent += Clock.monotonic() - start
  }

  report.line("{verb} {shape.name}", spent, work.summary())
}

fn ask_joins(edit report: Report, store: Store) {
  lies_in = facts.lies_in_relation
  join(edit report, store, "join o-s", lies_in, facts.label_relation, [(:object, :subject)])
  join(edit report, store, "join o-s", lies_in, lies_in, [(:object, :subject)])
  join(edit report, store, "join s-s", facts.type_relation, facts.population_relation, [
    (:subject, :subject),
  ])
  join(edit report, store, "mirror", lies_in, lies_in, [(:subject, :object), (:object, :subject)])
}

fn join(edit report: Report, store: Store, title: Str, left: Int, right: Int, on: [(Role, Role)]) {
  left_name = facts.relation_name(left)
  right_name = facts.relation_name(right)
  start = Clock.monotonic()
  var work = Work {}
  for (a, b) in store.join(Pattern { relation: left_name }, Pattern { relation: right_name }, on) {
    work.read(a)
    work.read(b)
  }

  report.line(title, Clock.monotonic() - start, work.summary())
}

// The checksum depends on the facts and their order, so two builds can be compared by it.
type Work { count: Int = 0, checksum: u64 = 0 }

inline fn Work.read(edit self, fact: Fact) {
  @count += 1
  sum = glance(fact.subject) + 3 * glance(fact.relation) + 5 * glance(fact.object)
  @checksum = @checksum *% 31 +% u64(sum)
}

// Reads both ends of a name, so that all of it has to come from memory.
inline fn glance(name: Str) -> Int {
  if name.is_empty() { 0 } else { name.size + Int(name[0]) + Int(name[name.size - 1]) }
}

fn Work.summary(self) -> Text { "{@count} facts, checksum {@checksum}" }

type Report { total: Duration = 0s }

fn Report.line(edit self, title: Str, spent: Duration, outcome: Str) {
  @total += spent
  millis = (spent.float_seconds() * 1000.0).to_fixed(2)
  Console.print("{title.pad_end(10)}{millis.pad_start(9)} ms  {outcome}")
}
