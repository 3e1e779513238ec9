expect date_of(:sunday, Date { year: 2026, month: 12, day: 28 }) == "3 Jan"

expect [1, 2, 3, 4, 11, 12, 21, 113].map(ordinal).join(" ")
  == "1st 2nd 3rd 4th 11th 12th 21st 113th"

expect listed(["a", "b", "c"]) == "a, b and c"
