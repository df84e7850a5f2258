import ../rules/fixtures { plan_row, small_county, survey_row, tie }
import ../rules/waterfall { bars }
import ../sample/sample

fn summary(ledger: Ledger, rounding: Rounding = :exact) -> Text {
  standfirst(ledger, bars(ledger), rounding)
}

test "each step's note names its largest site" {
  expect bars(sample.example().ledger).map(bar => step_note(bar)) == [
    "Surveyors found 2 sites closed.\nNational Guard Armory was to hold 500.",
    "The plan lists 1 site more than once.\nBayou Clair Rec Ctr is Bayou Clair Recreation Center again.",
    "Fewer cots fit at 3 sites.\nWhitcomb Elementary is 90 short.",
    "Rooms at 1 site went unvisited.\nMagnolia Ridge High School has 320 left to check.",
    "More cots fit at 1 site.\nCypress Gap Community Center gains 90.",
    "The survey adds 1 site.\nGulf Technical College brings 340.",
    "30 rows still to match.\nThe plan gives 4,680, and the survey 2,690.",
  ]
}

test "the standfirst blames nothing until something is decided" {
  var ledger = small_county()
  expect summary(ledger)
    == "That leaves a gap of 310. With 7 rows still undecided, the picture may change."
  _ = ledger.decide(tie(["P3", "S3"]))
  _ = ledger.decide(tie(["P1", "P2", "S1", "S2", "S4"]))
  expect summary(ledger)
    == "That leaves a gap of 310. The largest drop, of 200, is from buildings that a surveyor found closed. Every row is accounted for."
}

test "a survey may find as much as was promised, or more" {
  expect summary(Ledger([plan_row(1, 50), survey_row(1, :counted(50))]))
    .starts_with("The totals agree.")
  expect summary(Ledger([plan_row(1, 50), survey_row(1, :counted(80))]))
    .starts_with("That’s 30 more")
}

test "a closed building that was never in the plan isn't said to have held anyone" {
  var ledger = small_county()
  _ = ledger.decide(tie(["S3"]))
  expect step_note(bars(ledger)[0]) == "Surveyors found 1 site closed."
}

test "rounded totals are said to agree only if the exact ones do" {
  (found, opening) = each(
    (400, "The totals agree."),
    (395, "That’s fewer than promised, by less than 10."),
    (404, "That’s more than promised, by less than 10."),
    (394, "That leaves a gap of about 10."),
    (405, "That’s about 10 more than promised."),
  )
  expect summary(Ledger([plan_row(1, 400), survey_row(1, :counted(found))]), rounding: :tens)
    == "{opening} With 2 rows still undecided, the picture may change."
}

test "of two drops that round alike, the one that's really larger is named" {
  var ledger = Ledger([plan_row(1, 190), plan_row(2, 210), survey_row(1, :closed)])
  _ = ledger.decide(tie(["P1", "S1"]))
  _ = ledger.decide(tie(["P2"]))
  expect summary(ledger, rounding: :hundreds)
    == "That leaves a gap of about 400. The largest drop, of about 200, is from buildings and rooms that nobody visited. Every row is accounted for."
}
