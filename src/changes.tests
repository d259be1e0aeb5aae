fn at(nanos: Int) -> Instant { Instant { boot: 7, nanos } }

type Nanos = Int where 0 <= it < 12

test "the gaps have each instant at which no notice of the job was filed" (
  since: Nanos,
  arrivals: List<(Bool, Nanos)>,
) {
  filed = arrivals.map(((is_ours, nanos)) => {
    Request { job: if is_ours { 1 } else { 2 }, arrived: at(nanos) }
  })

  found = gaps(1, at(since), at(12), filed)
  for nanos in -1..14 {
    expect found.any(gap => gap.from <= nanos < gap.to)
      == (since <= nanos < 12 and not arrivals.has((true, nanos)))
  }
}
