fn written(amount: Yen) -> Text { glyphs.spell(formal_amount(amount)) }

test "amounts are written in formal numerals" {
  expect [1_000, 5_000, 10_000, 15_000, 30_000, 100_000, 120_000, 1_000_000, 20_078_000].map(
    n => written(n)
  )
    == [
      "金壱仟円", "金伍仟円", "金壱萬円", "金壱萬伍仟円", "金参萬円", "金拾萬円", "金拾弐萬円",
      "金百萬円", "金弐仟七萬八仟円",
    ]
}

test "notes are new only for a celebration" {
  expect describe_notes(38_000, :birth) == "3 × ¥10,000 + 1 × ¥5,000 + 3 × ¥1,000, crisp and new"
  expect describe_notes(5_000, each(Occasion.illness, Occasion.funeral))
    == "1 × ¥5,000, clean but not new"
}

expect Occasion.all.map(occasion => glyphs.spell(wrapping(occasion).inscription))
  == ["寿", "御祝", "御祝", "御祝", "御祝", "御見舞", "御香典", "御仏前"]
