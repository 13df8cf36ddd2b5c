// Where an intake holds each fact, on its way from a batch to the log.

part of intake

spec fn name_at(names: NameList, i: Int) -> [u8] { names.list().get(i) else [] }

spec fn Batch.facts(self) -> [Names] {
  opaque

  claim result.size == @objects.names.list().size
  claim every i in 0..result.size { result[i] == @fact(i) }

  range_list(0, @objects.names.list().size).map(i => @fact(i))
}

spec fn Batch.fact(self, i: Int) -> Names {
  Names {
    subject: name_at(@subjects.names, fact_log.run_with(@run_starts, i)),
    relation: name_at(@relations.names, i),
    object: name_at(@objects.names, i),
  }
}

spec fn facts_in(batches: [Batch]) -> [Names] { batches.flat_map(batch => batch.facts()) }

spec fn BatchIds.facts(self) -> [Triple] {
  fact_log.facts_of(@subjects, @run_starts, @relations, @objects)
}

spec fn BatchIds.is_whole(self) -> Bool {
  @relations.size == @objects.size
    and @subjects.size == @run_starts.size
    and fact_log.are_run_starts(@run_starts, @objects.size)
}

spec fn ids_in(batches: [BatchIds]) -> [Triple] { batches.flat_map(batch => batch.facts()) }

spec fn Record.facts(self) -> [Triple] { @log.facts + ids_in(@unlogged) }

spec fn Tables.spell(self, ids: [Triple], facts: [Names]) -> Bool {
  are_ids_of(@nodes.names, @relations.names, ids, facts)
}

// Whether some tables have all that others had, under the same ids.
spec fn Tables.extend(self, earlier: Tables) -> Bool {
  earlier.nodes.names.list().is_prefix_of(@nodes.names.list())
    and earlier.relations.names.list().is_prefix_of(@relations.names.list())
}

proof fn Tables.spell_more(
  self,
  earlier: Tables,
  ids: [Triple],
  facts: [Names],
  more_ids: [Triple],
  more: [Names],
) {
  require @extend(earlier), earlier.spell(ids, facts), @spell(more_ids, more)
  claim @spell(ids + more_ids, facts + more)
}

// Whether each name has its id, or else is listed as missing from some point on.
spec fn Lookups.is_found_or_missing(self, known: NameList, from: Int) -> Bool {
  @ids.size == @names.list().size and every i in 0..@ids.size {
    known.has_at(@ids[i], @names.list()[i])
      or any k in max(from, 0)..@missing.size { @missing[k] == i }
  }
}

spec fn Batch.is_looked_up(self, tables: Tables) -> Bool {
  @subjects.is_found_or_missing(tables.nodes.names, 0)
    and @relations.is_found_or_missing(tables.relations.names, 0)
    and @objects.is_found_or_missing(tables.nodes.names, 0)
}
