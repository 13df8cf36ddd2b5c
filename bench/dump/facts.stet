// A made-up dump of reference data, of any size. A subject's facts follow from its number, so any
// fact can be drawn again without keeping the dump.

pub const type_relation = 0
pub const label_relation = 1
pub const lies_in_relation = 2
pub const population_relation = 3
const common_relations = 4
const rare_relations = 496
pub const max_facts_per_subject = 16

const subject_prefixes: List<Text> = [
  "http://example.org/entity/Q",
  "http://data.example.org/place/",
  "https://id.example.com/resource/R",
]

const relation_prefixes: List<Text> = [
  "http://example.org/prop/direct/P",
  "http://data.example.org/ontology/term",
]

const syllables: List<Text> = ["an", "ber", "co", "del", "é", "ford", "ham", "is"]

// Facts as a caller would have them after reading part of a file.
pub type Facts { text: Text = "", ends: List<Size> = [0] }

pub fn Facts.new() -> Facts { Facts {} }
pub fn Facts.count(self) -> Int { @ends.size / 3 }
pub inline fn Facts.subject(self, i: Int) -> Str { @name(3 * i) }
pub inline fn Facts.relation(self, i: Int) -> Str { @name(3 * i + 1) }
pub inline fn Facts.object(self, i: Int) -> Str { @name(3 * i + 2) }
inline fn Facts.name(self, i: Int) -> Str { @text[@ends[i]..@ends[i + 1]] }

pub fn Facts.clear(edit self) {
  @text.clear()
  @ends.truncate(1)
}

// Returns a number below the limit, which looks random but depends only on the seed.
pub fn draw(seed: Int, limit: Int) -> Int {
  var mixed = (u64(seed) +% 1) *% 0x9e37_79b9_7f4a_7c15
  mixed = (mixed ^ (mixed >> 30)) *% 0xbf58_476d_1ce4_e5b9
  mixed = (mixed ^ (mixed >> 27)) *% 0x94d0_49bb_1331_11eb
  Int(mixed.mul_high(u64(limit)))
}

pub fn count_on(subject: Int) -> Int { common_relations + draw(subject * 64 + 63, 13) }

pub fn relation_name(relation: Int) -> Text { "{relation_prefixes[relation % 2]}{relation}" }

// Appends one of a subject's facts.
pub fn Facts.push(edit self, subject: Int, which: Int, subject_count: Int) {
  seed = subject * 64 + which * 3
  @add_entity(subject)
  @ends.push(@text.size)

  relation = if which < common_relations {
    which
  } else {
    common_relations + skewed(seed, rare_relations)
  }

  @text.add(relation_name(relation))
  @ends.push(@text.size)

  if which == type_relation {
    @add_entity(skewed(seed, min(40, subject_count)))
  } else if which == label_relation {
    @text.add("{syllables[draw(seed, 8)]}{syllables[draw(seed + 1, 8)]} {subject.to_radix(36, 1)}")
  } else if which == lies_in_relation {
    @add_entity(container(subject, seed, subject_count))
  } else if which == population_relation {
    @text.add_int(draw(seed, subject_count * 5 / 8 + 1))
  } else {
    @add_entity(draw(seed + 1, subject_count))
  }

  @ends.push(@text.size)
}

// Some subjects lie in each other, so that there are mirrored facts to find.
fn container(subject: Int, seed: Int, subject_count: Int) -> Int {
  if subject % 64 < 2 { min(subject ^ 1, subject_count - 1) } else { skewed(seed, subject_count) }
}

// Favors low numbers.
fn skewed(seed: Int, limit: Int) -> Int {
  fraction = F64(draw(seed, 1 << 40)) / F64(1 << 40)
  (fraction.powi(4) * F64(limit)).to_int_clamped(0, limit - 1)
}

fn Facts.add_entity(edit self, number: Int) {
  @text.add("{subject_prefixes[number % 3]}{number + 100}")
}
