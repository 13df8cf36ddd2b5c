// Made-up reference data of any size, whose facts follow from each town's number.

pub const province_count = 1000
pub const country_count = 40

pub fn name(town: Int) -> Text { "town {town}" }

// Town n is twinned with n % 5 others. They're scattered, so that no order of names favors a query.
pub fn twin(town: Int, which: Int, town_count: Int) -> Int {
  (town * 7919 + which + 1) % town_count
}

pub fn each_fact<E>(town_count: Int, visit: fn(Str, Str, Str) fails E) fails E {
  for province in 0..province_count {
    visit("province {province}", "is part of", "country {province % country_count}")
  }

  for town in 0..town_count {
    subject = name(town)
    visit(subject, "is a", "town")
    visit(subject, "lies in", "province {town % province_count}")
    visit(subject, "has postcode", "{town * 3 + 10_000_000}")
    visit(subject, "has population", "{town * 104_729 % 90_001}")
    visit(subject, "was founded in", "{900 + town % 1100}")
    visit(subject, "has feature {town % 200}", "yes")
    for which in 0..town % 5 {
      visit(subject, "twinned with", name(twin(town, which, town_count)))
    }
  }
}
