test "runs read back, however wide their ids are" {
  relation = u32((1 << each(0, 1, 8, 9, 31)) - 1)
  object = u32((1 << each(0, 1, 7, 24, 32)) - 1)
  var log = FactLog.new(), facts = List<(u32, u32, u32)>()
  log.append([5, 6], [0, 2], [relation, 0, relation], [0, object, object])
  log.append([5], [0], [1], [2])
  for i, run in log.runs {
    log.each_fact(run, (r, o) => facts.push((log.subjects[i], u32(r), u32(o))))
  }

  expect facts == [(5, relation, 0), (5, 0, object), (6, relation, object), (5, 1, 2)]
}

test "a run can be as long as the limit" {
  ids = List.filled(max_run_size, u32(1))
  var log = FactLog.new()
  log.append([0], [0], ids, ids)
  expect log.runs[0].size() == max_run_size and log.runs[0].start() == 0
}
