import ./record { State }

const site: Job = 1
const docs: Job = 2
const success = State.ended(:exited(0))

fn at(nanos: Int, boot: u64 = 7) -> Instant { Instant { boot, nanos } }

fn run_of(job: Job, began: Instant, state: State) -> Run { Run { number: 1, job, began, state } }

fn names(words: Str) -> List<Name> { words.words().map(word => copy word.bytes) }

// The ledger as it's saved for a build that begins at 100. The site is owed a, and the docs d.
fn sample() -> Ledger {
  Ledger {
    as_of: at(100),
    owed: Map.of_pairs([(site, Set.of(names("a"))), (docs, Set.of(names("d")))]),
  }
}

test "a list has each of its job's names once, sorted by bytes" {
  var ledger = sample()
  ledger.add(site, names("é b Z b ./b") + [[0xff], [0x80]])
  ledger.add(site, names("a a.md"))
  expect ledger.list_for(site) == names("./b Z a a.md b") + [[0x80]] + names("é") + [[0xff]]
  expect ledger.list_for(docs) == names("d")
}

test "a request with no names is owed a full build, whatever is named later" {
  var ledger = sample()
  ledger.add(site, [])
  ledger.add(site, names("b"))
  expect ledger.list_for(site) is none and ledger.list_for(docs) == names("d")
}

test "1,000 different names make a list, and one more makes a full build" {
  var ledger = sample()
  for _ in 0..2 {
    ledger.add(site, List.filled_by(999, number => "{number}".into_bytes()))
  }

  expect ledger.list_for(site)?.size == 1000
  ledger.add(site, names("b"))
  expect ledger.list_for(site) is none
}

test "a success settles its own job's names or full build, and nothing else" {
  var ledger = sample()
  if each(false, true) { ledger.add(site, []) }
  ledger.settle(run_of(site, at(100), success))
  expect ledger.list_for(site) is none
  ledger.add(site, names("b"))
  expect ledger.list_for(site) == names("b") and ledger.list_for(docs) == names("d")
}

test "a build that fails, is killed or is lost settles nothing" {
  var ledger = sample()
  ledger.settle(run_of(site, at(100), each(State.lost, :ended(:exited(1)), :ended(:killed(9)))))
  expect ledger == sample()
}

test "a success doesn't settle what was added after it" {
  var ledger = sample()
  ledger.settle(run_of(site, at(99), success))
  expect ledger == sample()
}

test "a ledger that missed a build knows only what that build settled" {
  var ledger = sample()
  state = each(success, :lost)
  ledger.settle(run_of(site, each(at(101), at(99, boot: 8), at(100, boot: 8)), state))
  for job in [site, docs] { ledger.add(job, names("b")) }
  expect ledger.list_for(site) == if state == success { names("b") } else { none }
  expect ledger.list_for(docs) is none
}

test "only a job with a success from this boot in the record gets a list" {
  var ledger = sample(), latest = Record.new()
  latest.begin(run_of(docs, at(1, boot: 6), success))
  latest.begin(run_of(site, at(1), success))
  latest.begin(run_of(docs, at(2), :ended(:exited(1))))
  ledger.advance(latest, at(200))
  expect ledger.list_for(site) == names("a") and ledger.list_for(docs) is none
  expect ledger.as_of == at(200)
}

test "a ledger and a notice read back" (ledger: Ledger, notice: Notice) {
  expect decode<Ledger>(encode(ledger)) == ledger
  expect decode<Notice>(encode(notice)) == notice
}

test "one that's cut short, added to, changed or zeroed is seen to be damaged" {
  var contents = encode(sample())
  position = each(0..contents.size)
  expect decode<Ledger>(contents[..position]) is none
  expect decode<Ledger>(concat([contents, contents[position..]])) is none
  expect decode<Ledger>(List.filled(position, u8(0))) is none
  contents[position] ^= 1
  expect decode<Ledger>(contents) is none
}
