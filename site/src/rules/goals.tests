fn goal_after(points: Int?) -> (Int, Text) {
  marks = Marks { beach: "the far beach", two_ducks: 1900, three_ducks: 2100 }
  best = PersonalBest { points, marks }
  (best.ducks(), best.next_goal())
}

test goal_after {
  none => (0, "Reach the far beach to win a duck.")
  0    => (1, "Score 1,900 for a second duck.")
  1899 => (1, "Score 1,900 for a second duck.")
  1900 => (2, "Score 2,100 for the third duck.")
  2099 => (2, "Score 2,100 for the third duck.")
  2100 => (3, "All your ducks are in a row.")
}
