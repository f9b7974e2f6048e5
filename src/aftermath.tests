import ./meanings { Ending }

test "the year's verdict goes by appointments kept" {
  kept = Outcome { errand: :vet, ending: :gives_way, has_bluffed: false }
  yielded = Outcome { errand: none, ending: :is_obliged, has_bluffed: false }
  verdict = of_year([yielded, kept, kept, kept]).replace("\n", " ")
  expect verdict.contains("3 times in 4, and you kept 3 of your 3") and verdict.contains("deep")
  expect of_year([kept, kept, kept, Outcome { ..kept, errand: none }]).contains("main road")
}

test "the errand is kept just when he backed up, and only what happened is told" {
  ending = each(Ending.all)
  has_bluffed = each(false, true)
  (errand, kept) = each(
    (some(Errand.vet), "You beat the vet"),
    (some(Errand.bank), "on time"),
    (some(Errand.auction), "You get the bull"),
    (some(Errand.dentist), "in time"),
    (none, "you get there first"),
  )
  told = of_meeting(Outcome { errand, ending, has_bluffed }).replace("\n", " ")
  expect told.contains(kept) == (ending is :gives_way)
  expect told.contains("He owes you one") == (ending is :is_obliged)
  expect told.contains("you asked") == (ending is :is_offended)
  expect told.contains("won't believe") == has_bluffed
}
