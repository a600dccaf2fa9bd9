// A job's counts of lines, tokens and reductions. It would take centuries to overflow one.
must only panic explicitly

pub fn total(count: Int, more: Int) -> Int {
  claim result == count + more

  count.checked_add(more) else panic("no job is that long")
}
