fn first_fall(fresh_chance: Chance, tired_chance: Chance) -> Circumstances {
  Circumstances {
    fresh_chance,
    tired_chance,
    started_rested: true,
    fell_here_before: false,
    is_sore: false,
  }
}

test "a fall is put down to tiredness if that at least doubled the risk, and made it real" {
  expect diagnose(first_fall(900, 750)) == :tiredness
  expect diagnose(first_fall(900, 751)) == :slip
  expect diagnose(first_fall(700, 400)) == :tiredness
  expect diagnose(first_fall(700, 401)) == :technique
  expect diagnose(first_fall(499, 2)) == :technique
}

test "a fresh climber slips off a move that she usually holds" {
  expect diagnose(first_fall(750, 750)) == :slip
  expect diagnose(first_fall(749, 749)) == :technique
}

test "a second fall off the same move is technique, unless she skipped her rest" {
  again = Circumstances { ..first_fall(900, 600), fell_here_before: true }
  expect diagnose(again) == :technique
  expect diagnose(Circumstances { ..again, started_rested: false }) == :tiredness
  expect diagnose(Circumstances { ..again, tired_chance: 880, started_rested: false }) == :technique
}

test "soreness comes ahead of every other cause" {
  fall = each(first_fall(900, 750), first_fall(750, 750), first_fall(499, 2))
  expect diagnose(Circumstances { ..fall, fell_here_before: each(true, false), is_sore: true })
    == :soreness
}
