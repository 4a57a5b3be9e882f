import ./sketches { work_entry }

test "an entry waits for what its author had seen, and is only taken once" {
  var log = Log(2)
  first = work_entry(1, [0, 0])
  reply = work_entry(0, [0, 1])
  expect not log.is_ready_for(reply) and not log.is_ready_for(work_entry(1, [0, 1]))

  log.add(first)
  expect log.is_ready_for(reply) and not log.is_ready_for(first)
  expect reply.saw(first) and not first.saw(reply) and not first.saw(first)
}

test "history has one order, whatever order the entries came in" {
  entries = [
    work_entry(0, [0, 0]),
    work_entry(1, [0, 0]),
    work_entry(1, [0, 1]),
    work_entry(0, [1, 2]),
  ]
  var log = Log(2)
  for at in each([0, 1, 2, 3], [1, 0, 2, 3], [1, 2, 0, 3]) { log.add(entries[at]) }

  expect log.history() == entries
  expect log.tally() == [2, 2]
  expect log.after([1, 1]) == entries[2..]
  expect log.after([5, 2]).is_empty()
}
