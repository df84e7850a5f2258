import ./fixtures { small_county, tie }

fn changes(ledger: Ledger) -> List<Int> { bars(ledger).map(bar => bar.change()) }

test "the whole gap is undecided at first" {
  expect changes(small_county()) == [0, 0, 0, 0, 0, 0, -310]
  expect changes(Ledger([])) == [0, 0, 0, 0, 0, 0, 0]
}

test "each decision moves its places out of the undecided step" {
  var ledger = small_county()
  _ = ledger.decide(tie(["P1", "S1"], repeats: ["P2", "S2"]))
  expect changes(ledger) == [0, -300, -180, 0, 0, 0, -160]
  _ = ledger.decide(tie(["P3", "S3"]))
  _ = ledger.decide(tie(["S4"]))
  expect changes(ledger) == [-200, -300, -180, 0, 0, 40, 0]
  expect bars(ledger).map(bar => bar.to) == [800, 500, 320, 320, 320, 360, 360]
}

test "a step lists its largest part first" {
  undecided = bars(small_county())[6]
  expect undecided.parts.map(part => part.places) == [-500, 330, 320, -300, -200, 40, 0]
}
