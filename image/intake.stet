// Turns the facts that a builder is given into ids.
//
// Looking up one name among millions is mostly waiting for memory. So names are only copied as they
// come, and are looked up many batches at a time, on all cores.

part proofs/intake

import parallel
import ./fact_log { FactLog }
import ./layers { Triple }
import ./name_list { NameList, is_same_name }
import ./name_table { NameTable, no_id, quick_hash }
import ./nodes { Use }
import ./proofs/names { Names }

// A batch is full when it has this many facts, or this many bytes of names.
const batch_size = fact_log.max_run_size
const batch_text_size = 384 * 1024
const batches_at_once = 32

const prefetch_distance = 16

const as_subject: u8 = 1
const as_object: u8 = 2

pub type Intake {
  tables: Tables,
  current: Batch,
  waiting: List<Batch>,
  // Batches that have been emptied, and are kept for their memory.
  spare: List<Batch>,
  record: Record,
  // The facts that the record has as ids.
  recorded: ProofOnly<List<Names>>,
}
  claim @tables.spell(@record.facts(), @recorded)
  claim every batch in @spare { batch.facts().size == 0 }

// The facts that it holds, in the order that they came.
pub spec fn Intake.facts(self) -> [Names] { @recorded + facts_in(@waiting) + @current.facts() }

type Tables { nodes: NameTable, relations: NameTable }

// A subject is only kept for the first fact of each run that has it.
type Batch { subjects: Lookups, run_starts: List<u32>, relations: Lookups, objects: Lookups }
  claim @relations.names.list().size == @objects.names.list().size
  claim @subjects.names.list().size == @run_starts.size
  claim fact_log.are_run_starts(@run_starts, @objects.names.list().size)

// `missing` has the positions of the names whose ids haven't been found yet.
type Lookups { names: NameList, hashes: List<u32>, ids: List<u32>, missing: List<u32> }

// A batch once it has been looked up.
data BatchIds {
  subjects: List<u32>,
  run_starts: List<u32>,
  relations: List<u32>,
  objects: List<u32>,
}

// `roles` says whether each node has been used `as_subject`, `as_object` or both.
type Record { unlogged: List<BatchIds>, log: FactLog, roles: List<u8> }
  claim every batch in @unlogged { batch.is_whole() }

// Everything that was added. The log's ids are positions in the lists of names.
pub data Collected { nodes: NameList, uses: List<Use>, relations: NameList, log: FactLog }

// Whether the log has just these facts.
pub spec fn Collected.has(self, facts: [Names]) -> Bool {
  are_ids_of(@nodes, @relations, @log.facts, facts)
}

spec fn are_ids_of(nodes: NameList, relations: NameList, ids: [Triple], facts: [Names]) -> Bool {
  opaque

  claim if result { ids.size == facts.size }

  ids.size == facts.size and every i in 0..ids.size {
    nodes.has_at(ids[i].subject, facts[i].subject)
      and relations.has_at(ids[i].relation, facts[i].relation)
      and nodes.has_at(ids[i].object, facts[i].object)
  }
}

pub fn Intake.new() -> Intake {
  claim result.facts() == []

  Intake {
    tables: Tables { nodes: NameTable.new(), relations: NameTable.new() },
    current: Batch.new(),
    waiting: [],
    spare: [],
    record: Record { unlogged: [], log: FactLog.new(), roles: [] },
    recorded: proof_only([]),
  }
}

pub inline fn Intake.add(edit self, subject: [u8], relation: [u8], object: [u8]) {
  claim @facts() == (old self).facts() + [Names { subject, relation, object }]

  @current.push(subject, relation, object)
  if @current.is_full() { @start_batch() }
}

fn Intake.start_batch(edit self) {
  claim @facts() == (old self).facts() and @current.facts() == []

  @waiting.push(replace(edit @current, @spare.pop() else Batch.new()))
  if @waiting.size == batches_at_once { @look_up_waiting() }
}

pub fn Intake.finish(take self) -> Collected {
  claim result.has(@facts())

  @start_batch()
  @look_up_waiting()
  @record.catch_up()
  Collected {
    nodes: (take @tables.nodes).into_names(),
    uses: @record.roles.map(use_of),
    relations: (take @tables.relations).into_names(),
    log: take @record.log,
  }
}

fn use_of(roles: u8) -> Use {
  if roles == as_subject {
    :only_subject
  } else if roles == as_object {
    :only_object
  } else {
    :shared
  }
}

fn Intake.look_up_waiting(edit self) {
  claim @facts() == (old self).facts() and @waiting.size == 0 and identical(@current, old @current)

  spec facts = facts_in(@waiting)
  look_up(edit @waiting, edit @tables, edit @record, @recorded)
  @recorded = proof_only(@recorded + facts)
  @spare.append(@waiting.take())
}

fn look_up(
  edit batches: [Batch],
  edit tables: Tables,
  edit record: Record,
  recorded: ProofOnly<List<Names>>,
) {
  proved require tables.spell(record.facts(), recorded)
  claim tables.spell(record.facts(), recorded + facts_in(old batches))
  claim every batch in batches { batch.facts().size == 0 }

  batches.parallel_each((i, edit batch) => {
    invariant every k in 0..batches.size { batches[k].facts() == (old batches)[k].facts() }
    invariant every k in 0..i { batches[k].is_looked_up(tables) }

    batch.find_in(tables)
  })

  // Only one core can add the new names, so another logs the previous batches meanwhile.
  completed = if record.unlogged.is_empty() {
    tables.complete(edit batches)
  } else {
    parallel.both_complete(() => tables.complete(edit batches), () => record.catch_up()).0
  }

  proof tables.spell_more(
    old tables,
    (old record).facts(),
    recorded,
    ids_in(completed),
    facts_in(old batches),
  )
  record.unlogged = completed
  record.roles.grow_to(tables.nodes.names.count(), 0)
}

fn Tables.complete(edit self, edit batches: [Batch]) -> List<BatchIds> {
  proved require every batch in batches { batch.is_looked_up(self) }
  claim @extend(old self) and @spell(ids_in(result), facts_in(old batches))
  claim every ids in result { ids.is_whole() }
  claim every batch in batches { batch.facts().size == 0 }

  var completed = List<BatchIds>()
  for i, edit batch in batches {
    invariant @extend(old self) and @spell(ids_in(completed), facts_in((old batches)[..i]))

    spec before = self
    ids = batch.complete(edit self, proof_only(old self))
    proof @spell_more(
      before,
      ids_in(completed),
      facts_in((old batches)[..i]),
      ids.facts(),
      (old batches)[i].facts(),
    )
    completed.push(ids)
  }

  completed
}

fn Record.catch_up(edit self) {
  claim @unlogged.size == 0 and @log.facts == (old self).facts()

  for batch in @unlogged.take() {
    for id in batch.subjects { @roles[id] |= as_subject }
    for id in batch.objects { @roles[id] |= as_object }
    @log.append(batch.subjects, batch.run_starts, batch.relations, batch.objects)
  }
}

fn Batch.new() -> Batch {
  claim result.facts() == []

  Batch {
    subjects: Lookups.new(),
    run_starts: [],
    relations: Lookups.new(),
    objects: Lookups.new(),
  }
}

inline fn Batch.push(edit self, subject: [u8], relation: [u8], object: [u8]) {
  claim @facts() == (old self).facts() + [Names { subject, relation, object }]

  if @run_starts.is_empty() or not is_same_name(@subjects.names.at(@run_starts.size - 1), subject) {
    @subjects.names.push(subject)
    @run_starts.push(u32(@objects.names.count()))
  }

  @relations.names.push(relation)
  @objects.names.push(object)
}

inline fn Batch.find_in(edit self, tables: Tables) {
  claim @facts() == (old self).facts() and @is_looked_up(tables)

  @subjects.find_in(tables.nodes)
  @relations.find_in(tables.relations)
  @objects.find_in(tables.nodes)
}

// Adds its new names to the tables, forgets its facts, and returns them as ids.
inline fn Batch.complete(edit self, edit tables: Tables, searched: ProofOnly<Tables>) -> BatchIds {
  proved require @is_looked_up(searched), tables.extend(searched)
  claim tables.extend(old tables) and tables.spell(result.facts(), (old self).facts())
  claim result.is_whole() and @facts().size == 0

  ids = BatchIds {
    subjects: @subjects.complete(edit tables.nodes, proof_only(searched.nodes.names)),
    run_starts: @run_starts.take(),
    relations: @relations.complete(edit tables.relations, proof_only(searched.relations.names)),
    objects: @objects.complete(edit tables.nodes, proof_only(searched.nodes.names)),
  }

  ids
}

inline fn Batch.is_full(self) -> Bool {
  text_size =
    @subjects.names.text_size() + @relations.names.text_size() + @objects.names.text_size()
  @objects.names.count() == batch_size or text_size >= batch_text_size
}

fn Lookups.new() -> Lookups {
  Lookups { names: NameList.new(), hashes: [], ids: [], missing: [] }
}

// Finds the ids of the names that the table already has.
simd fn Lookups.find_in(edit self, known: NameTable) {
  claim identical(@names, old @names) and @is_found_or_missing(known.names, 0)

  @hashes = List.filled_by(@names.count(), i => quick_hash(@names.at(i)))
  @ids = List.filled(@names.count(), no_id)
  known.find_each(@names, @hashes, edit @ids)

  var missing_count = 0
  @missing.grow_to(@ids.size, 0)
  for i, id in @ids {
    invariant every done in 0..i {
      @ids[done] != no_id or any k in 0..missing_count { @missing[k] == done }
    }

    @missing[missing_count] = u32(i)
    missing_count += Int(id == no_id)
  }

  @missing.truncate(missing_count)
}

// Adds the other names to the table, forgets all of them, and returns their ids.
simd fn Lookups.complete(
  edit self,
  edit known: NameTable,
  searched: ProofOnly<NameList>,
) -> List<u32> {
  proved require @is_found_or_missing(searched, 0), searched.list().is_prefix_of(known.names.list())
  spec wanted = (old @names).list()
  claim (old known.names).list().is_prefix_of(known.names.list()) and @names.list().size == 0
  claim result.size == wanted.size
    and every i in 0..wanted.size { known.names.has_at(result[i], wanted[i]) }

  for i in @missing.first_items(prefetch_distance) { known.prefetch(@hashes[i]) }
  for done, i in @missing {
    invariant @is_found_or_missing(known.names, done)

    if @missing.get(done + prefetch_distance) is some(later) {
      known.prefetch(@hashes[later])
      @names.prefetch_text(later)
    }

    @ids[i] = known.id(@names.at(i), @hashes[i])
  }

  @names.clear()
  @ids.take()
}
