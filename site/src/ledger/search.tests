const sale = Deal {
  hour: 34,
  seller: :canoe(:dansi),
  buyer: :home(:far_pens),
  good: :firewood,
  age: 2,
  price: 7,
}

expect words.moment(sale.hour) == "Day 3, 16:00"

test "a deal is found by parts of its names and its good, in any order and any case" {
  typed = each("", " ", "dansi", "PENS far", "wood Da", "Pêns")
  expect Search(typed).finds(sale)
}

test "a deal is found by its day, and then by its time or a part of that" {
  typed = each("Day 3", "day03,", "Day 3 16:00", "16:00 Dansi day 3", "Day 3 6", "Day 3 :0")
  expect Search(typed).finds(sale)
}

test "a deal isn't found by another day or hour, a time with no day, or a word that it lacks" {
  typed = each(
    "Day 30",
    "Day",
    "Day 3 6:00",
    "Day 3 16:00 17:00",
    "16:00",
    "3",
    "Day 3 7",
    "Day 3 flour",
    "today 3",
  )
  expect not Search(typed).finds(sale)
}
