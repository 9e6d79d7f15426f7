// Every byte depends on its position and the seed, so pages that were mixed up would show.
fn sample(size: Int, seed: Int) -> Message { List.filled_by(size, at => u8((at + seed) % 251)) }

expect pages_for([]) == 1
expect pages_for(sample(4096, 0)) == 1
expect pages_for(sample(4097, 0)) == 2
expect pages_for(sample(65_536, 0)) == 16

test "messages of any size read back whole" {
  first = sample(each(0, 1, 4095, 4096, 4097, 8192, 65_536), 1)
  second = sample(each(0, 5, 9000), 2)
  var pool = Pool(19), log = Log()
  log.append(edit pool, first)
  log.append(edit pool, second)

  expect log.oldest(log.size()) == first
  expect log.oldest_pages(log.size()) == pages_for(first)
  expect log.oldest(pages_for(second)) == second
}

test "a page that's used again shows nothing of its last message" {
  var pool = Pool(3), log = Log()
  log.append(edit pool, sample(8192, 1))
  log.append(edit pool, sample(10, 2))
  expect pool.size() == 0

  log.keep_only(edit pool, 1)
  expect pool.size() == 2
  log.append(edit pool, sample(3, 3))
  expect log.oldest(2) == sample(10, 2)
  expect log.oldest(1) == sample(3, 3)
}
