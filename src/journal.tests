test "an explanation follows the most direct cause first, and leaves out what didn't matter" {
  var log = Journal.new()
  cast = log.add(1, "cast", :spell, [])
  _ = log.add(1, "unrelated", :plain, [])
  thrown = log.add(2, "throw", :plain, [none])
  hit = log.add(2, "hit", :harm, [thrown, cast, thrown])
  shattered = log.add(2, "shatter", :ruin, [hit, cast])

  expect log.entries[hit].causes == [thrown, cast]
  expect log.explain(shattered).map(link => (link.entry, link.depth))
    == [(shattered, 0), (hit, 1), (thrown, 2), (cast, 2)]
  expect log.effects(cast) == [hit, shattered]
}

test "an explanation has every cause of every entry in it, once" (choices: List<(u8, u8)>) {
  var log = Journal.new(), last = log.add(0, "start", :plain, [])
  for (a, b) in choices {
    last = log.add(0, "next", :plain, [a % (last + 1), b % (last + 1)])
  }

  listed = log.explain(last).map(link => link.entry)
  expect listed[0] == last and Set.of(listed).size == listed.size
  expect listed.all(entry => log.entries[entry].causes.all(cause => listed.has(cause)))
}

test "any entry is later than none, and nothing is later than itself" {
  expect is_later(1, 0) and not is_later(0, 1) and not is_later(1, 1)
  expect is_later(0, none) and not is_later(none, 0) and not is_later(none, none)
}
