// Turns the facts that a builder is given into ids.
//
// Looking up one name among millions is mostly waiting for memory. So names are only copied as they
// come, and are looked up many batches at a time, on all cores.

import parallel
import ./fact_log { FactLog }
import ./name_list { NameList, is_same_name }
import ./name_table { NameTable, hash_of, unknown }
import ./nodes { Use }

// A batch is full when it has this many facts, or this many bytes of names.
const batch_size = fact_log.max_run_size
const batch_text_size = 384 * 1024
const batches_at_once = 32

const prefetch_distance = 16

const as_subject: u8 = 1
const as_object: u8 = 2

pub type Intake {
  tables: Tables,
  current: Batch,
  waiting: List<Batch>,
  // Batches that have been emptied, and are kept for their memory.
  spare: List<Batch>,
  record: Record,
}

type Tables { nodes: NameTable, relations: NameTable }

// A subject is only kept for the first fact of each run that has it.
type Batch { subjects: Lookups, run_starts: List<u32>, relations: Lookups, objects: Lookups }

// `missing` has the positions of the names whose ids are still unknown.
type Lookups { names: NameList, hashes: List<u32>, ids: List<u32>, missing: List<u32> }

// A batch once it has been looked up.
data BatchIds {
  subjects: List<u32>,
  run_starts: List<u32>,
  relations: List<u32>,
  objects: List<u32>,
}

// `roles` says whether each node has been used `as_subject`, `as_object` or both.
type Record { unlogged: List<BatchIds>, log: FactLog, roles: List<u8> }

// Everything that was added. The log's ids are positions in the lists of names.
pub data Collected { nodes: NameList, uses: List<Use>, relations: NameList, log: FactLog }

pub fn Intake.new() -> Intake {
  Intake {
    tables: Tables { nodes: NameTable.new(), relations: NameTable.new() },
    current: Batch.new(),
    waiting: [],
    spare: [],
    record: Record { unlogged: [], log: FactLog.new(), roles: [] },
  }
}

pub inline fn Intake.add(edit self, subject: [u8], relation: [u8], object: [u8]) {
  @current.push(subject, relation, object)
  if @current.is_full() { @start_batch() }
}

fn Intake.start_batch(edit self) {
  @waiting.push(replace(edit @current, @spare.pop() else Batch.new()))
  if @waiting.size == batches_at_once { @look_up_waiting() }
}

pub fn Intake.finish(take self) -> Collected {
  @start_batch()
  @look_up_waiting()
  @record.catch_up()
  Collected {
    nodes: (take @tables.nodes).into_names(),
    uses: @record.roles.map(use_of),
    relations: (take @tables.relations).into_names(),
    log: take @record.log,
  }
}

fn use_of(roles: u8) -> Use {
  if roles == as_subject {
    :only_subject
  } else if roles == as_object {
    :only_object
  } else {
    :shared
  }
}

fn Intake.look_up_waiting(edit self) {
  look_up(edit @waiting, edit @tables, edit @record)
  @spare.append(@waiting.take())
}

fn look_up(edit batches: [Batch], edit tables: Tables, edit record: Record) {
  batches.parallel_each((_, edit batch) => {
    batch.subjects.find_in(tables.nodes)
    batch.relations.find_in(tables.relations)
    batch.objects.find_in(tables.nodes)
  })

  // Only one core can add the new names, so another logs the previous batches meanwhile.
  record.unlogged = if record.unlogged.is_empty() {
    tables.complete(edit batches)
  } else {
    parallel.both_complete(() => tables.complete(edit batches), () => record.catch_up()).0
  }

  record.roles.grow_to(tables.nodes.names.count(), 0)
}

fn Tables.complete(edit self, edit batches: [Batch]) -> List<BatchIds> {
  var completed = List<BatchIds>()
  for edit batch in batches {
    completed.push(BatchIds {
      subjects: batch.subjects.complete(edit @nodes),
      run_starts: batch.run_starts.take(),
      relations: batch.relations.complete(edit @relations),
      objects: batch.objects.complete(edit @nodes),
    })
  }

  completed
}

fn Record.catch_up(edit self) {
  for batch in @unlogged.take() {
    for id in batch.subjects { @roles[id] |= as_subject }
    for id in batch.objects { @roles[id] |= as_object }
    @log.append(batch.subjects, batch.run_starts, batch.relations, batch.objects)
  }
}

fn Batch.new() -> Batch {
  Batch {
    subjects: Lookups.new(),
    run_starts: [],
    relations: Lookups.new(),
    objects: Lookups.new(),
  }
}

inline fn Batch.push(edit self, subject: [u8], relation: [u8], object: [u8]) {
  if @run_starts.is_empty() or not is_same_name(@subjects.names.at(@run_starts.size - 1), subject) {
    @subjects.names.push(subject)
    @run_starts.push(u32(@objects.names.count()))
  }

  @relations.names.push(relation)
  @objects.names.push(object)
}

inline fn Batch.is_full(self) -> Bool {
  text_size =
    @subjects.names.text_size() + @relations.names.text_size() + @objects.names.text_size()
  @objects.names.count() == batch_size or text_size >= batch_text_size
}

fn Lookups.new() -> Lookups {
  Lookups { names: NameList.new(), hashes: [], ids: [], missing: [] }
}

// Finds the ids of the names that the table already has.
simd fn Lookups.find_in(edit self, known: NameTable) {
  @hashes = List.filled_by(@names.count(), i => hash_of(@names.at(i)))
  @ids = List.filled(@names.count(), unknown)
  known.find_each(@names, @hashes, edit @ids)

  var missing_count = 0
  @missing.grow_to(@ids.size, 0)
  for i, id in @ids {
    @missing[missing_count] = u32(i)
    missing_count += Int(id == unknown)
  }

  @missing.truncate(missing_count)
}

// Adds the other names to the table, forgets all of them, and returns their ids.
simd fn Lookups.complete(edit self, edit known: NameTable) -> List<u32> {
  for i in @missing.first_items(prefetch_distance) { known.prefetch(@hashes[i]) }
  for done, i in @missing {
    if @missing.get(done + prefetch_distance) is some(later) {
      known.prefetch(@hashes[later])
      @names.prefetch_text(later)
    }

    @ids[i] = known.id(@names.at(i), @hashes[i])
  }

  @names.clear()
  @ids.take()
}
