// A join has to take a moment for each starting fact, however many facts its names have. This tries
// every shape of join on drawn stores, in which a few subjects and a few objects have nearly all
// the facts. The busy names on one side have thousands of relations, and those on the other have
// few.
import factstore { Builder, Pattern, Role, Store }
import random
import tasks

// The slowest join takes about 0.1 s. One that read a busy name's facts for each starting fact
// would take ten seconds or more.
const size = 60_000
const time_limit = 3s

fn main() {
  for seed in 0..2 {
    is_turned = seed % 2 == 1
    image = draw_image(seed, is_turned)
    store = factstore.open(image)
    ends = if is_turned { ("rim 0", "hub 0") } else { ("hub 0", "rim 0") }
    for left in [
      Pattern { subject: ends.0 },
      Pattern { relation: "visits" },
      Pattern { object: ends.1 },
    ] {
      for given in 0..8 {
        right = Pattern {
          subject: if given & 1 != 0 { ends.0 } else { none },
          relation: if given & 2 != 0 { "link 0" } else { none },
          object: if given & 4 != 0 { ends.1 } else { none },
        }

        for links in up_to_two_links() { check_is_quick(store, left, right, links) }
      }
    }
  }
}

// Hubs have a relation for each spoke, and rims are reached by five of those relations. Some hubs
// have more facts than some rims, and some have fewer. `is_turned` swaps subjects and objects.
fn draw_image(seed: Int, is_turned: Bool) -> List<u8> {
  var rng = random.new(seed), rows = List<(Text, Text, Text)>()
  few = List.filled_by(5, i => "link {i * rng.below(size / 5)}")
  for busy, (hub_size, rim_size) in [(size, 2 * size), (3 * size, size / 2)] {
    for i in 0..hub_size { rows.push(("hub {busy}", "link {i}", "spoke {i}")) }
    for i in 0..rim_size { rows.push(("spoke {i}", few[rng.below(5)], "rim {busy}")) }
    rows.push(("hub {busy}", few[rng.below(5)], "rim 0"))
  }

  // Visitors take turns among the busy names, so it's no help to remember the last search.
  for i in 0..size { rows.push(("visitor {i}", "visits", "hub {rng.below(2)}")) }

  var builder = Builder.new()
  for (from, relation, to) in rows {
    if is_turned { builder.add(to, relation, from) } else { builder.add(from, relation, to) }
  }

  builder.finish()
}

fn up_to_two_links() -> List<List<(Role, Role)>> {
  all = Role.all.flat_map(from => Role.all.map(to => (from, to)))
  var choices: List<List<(Role, Role)>> = [[]]
  for i, link in all {
    choices.push([link])
    for other in all[..i] { choices.push([other, link]) }
  }

  choices
}

// Counting makes the same searches as listing, but doesn't take longer for billions of results.
fn check_is_quick(store: Store, left: Pattern, right: Pattern, links: [(Role, Role)]) {
  limits = tasks.Limits { cpu: :total(time_limit) }
  _ = tasks.isolated(
    limits,
    () => store.join(left, right, links).count(),
  ) catch tasks.StopReport(_) {
    Log.line("joining {shown(left)} with {shown(right)} on {links}")
    panic("a join is too slow")
  }
}

fn shown(pattern: Pattern) -> Text {
  "({pattern.subject else "?"}, {pattern.relation else "?"}, {pattern.object else "?"})"
}
