fn entries(terms: [Term]) -> List<Entry> { terms.map(term => Entry { term }) }

fn merged(terms: [Term], after: Size, incoming: [Term]) -> List<Term> {
  var log = Log { entries: entries(terms) }
  log.merge(after, entries(incoming))
  log.entries.map(entry => entry.term)
}

test merged {
  [1, 1], 2, [2]       => [1, 1, 2]
  [1, 1, 1], 1, [2]    => [1, 2]
  [1, 2, 2], 0, [1, 2] => [1, 2, 2]
  [1, 2], 1, [2, 3]    => [1, 2, 3]
  [1, 2], 0, []        => [1, 2]
}

test "a write is found behind a new leader's empty entry" {
  first = Write { number: 1, event: :unlock }
  second = Write { number: 2, event: :lock }
  var log = Log {}
  log.push(Entry { term: 1, write: first })
  log.push(Entry { term: 2 })
  expect log.has_write(first) and not log.has_write(second) and not log.has_committed(first)

  log.commit(2)
  log.commit(0)
  expect log.has_committed(first) and not log.has_committed(second)
}
