// Makes layers for the other tests, from facts that are already numbers.

import ./fact_log { FactLog }
import ./layer_writer { Numbering }
import ./layers { Triple }

// Every subject below `subject_count` has to have a fact.
pub fn put_layers(edit out: List<u8>, subject_count: Size, facts: [Triple]) {
  var log = FactLog.new(), node_count: Int = subject_count, relation_count = 0
  for fact in facts {
    log.append([fact.subject], [0], [fact.relation], [fact.object])
    node_count = max(node_count, Int(fact.object) + 1)
    relation_count = max(relation_count, Int(fact.relation) + 1)
  }

  numbering = Numbering {
    nodes: List.filled_by(node_count, i => u32(i)),
    relations: List.filled_by(relation_count, i => u32(i)),
    subject_count,
    first_object: 0,
  }

  layer_writer.put(edit out, log, numbering, 5)
}
