import ../rules/waterfall { bars }

test "the example's rows are suggested as a person would group them" {
  suggested = suggest(lists.rows(any_day).map(row => Profile(row)))
  expect suggested.map(it => "{it.chosen.keys().join(" ")} {it.confidence.name}") == [
    "P2 P9 S3 S2 needs_a_look",
    "P3 P4 S11 needs_a_look",
    "P15 S16 S17 clear",
    "P12 P16 S5 needs_a_look",
    "P6 S4 clear",
    "P21 P22 S23 needs_a_look",
    "P5 S10 S9 S25 needs_a_look",
    "P18 S8 clear",
    "S24 survey_only",
    "P11 S18 clear",
    "P7 S12 clear",
    "P19 S7 needs_a_look",
    "P8 S21 doubtful",
    "P10 S22 clear",
    "P17 S13 clear",
    "P13 S6 clear",
    "P23 S20 clear",
    "P14 S19 clear",
    "P24 S14 needs_a_look",
    "P20 plan_only",
    "S15 survey_only",
  ]
}

test "the example opens with something in every step" {
  ledger = example().ledger
  expect (ledger.promised(), ledger.surveyed()) == (7370, 4210)
  expect bars(ledger).map(bar => bar.change()) == [-850, -240, -190, -320, 90, 340, -1990]
}
