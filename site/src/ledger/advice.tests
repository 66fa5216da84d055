import ../rules/month { Month }
import ../rules/test_plans { flour_shuttle }

test "the advice names the worst case of each kind" {
  ledger = Ledger(Month(flour_shuttle()), 48)
  expect Goal.all.map(goal => advice(goal, ledger)) == [
    "Woodyard went without fish on 2 nights. No canoe has called to sell it.",
    "Reed End threw out the most fish, 5 in all.",
    "Afi lost 12 hours going to School. The household had enough.",
    "Afi took in 70 and paid out 70, which left 100.",
    "Reed End took in 0 and paid out 0, which left 120.",
  ]
}
