// What wins each rubber duck, and which one a player is after. A course and the tour both have
// these.
pub const most_ducks = 3

// Reaching the beach wins one duck, and the others take this many points.
pub data Marks { beach: Literal, two_ducks: Int, three_ducks: Int }

pub fn Marks.ducks_for(self, points: Int) -> Int {
  if points >= @three_ducks { 3 } else if points >= @two_ducks { 2 } else { 1 }
}

// There are no points until the beach has been reached.
pub data PersonalBest { points: Int?, marks: Marks }

pub fn PersonalBest.ducks(self) -> Int {
  if @points is some(points) { @marks.ducks_for(points) } else { 0 }
}

pub fn PersonalBest.next_goal(self) -> Text {
  match @ducks() {
    0 => "Reach {@marks.beach} to win a duck."
    1 => "Score {@marks.two_ducks.with_commas()} for a second duck."
    2 => "Score {@marks.three_ducks.with_commas()} for the third duck."
    else => "All your ducks are in a row."
  }
}
