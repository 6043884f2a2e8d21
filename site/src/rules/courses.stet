// The five crossings, and the scores that earn rubber ducks on each.
import vectors { vec2 }
import ./bay { Bay, Island, Scenery }
import ./goals { Marks }
import ./score { Score }

pub table Course | title: Str       | two_ducks: Int | three_ducks: Int {
  morning        | "Morning Dip"    | 1900           | 2100
  narrows        | "Loofah Narrows" | 1800           | 1950
  skerries       | "Pumice Rocks"   | 1600           | 1850
  squall         | "Cold Shower"    | 1650           | 1850
  midnight       | "Midnight Soak"  | 1450           | 1650
}

pub table describe(course: Course) -> Str {
  :morning  => "A few islands, and plenty of room to learn the rhythm."
  :narrows  => "Big headlands on either hand. There's no straight way through."
  :skerries => "A scatter of small rocks. Pick your gap early."
  :squall   => "The wind is up, and the kite loops half again as fast."
  :midnight => "The long way home, behind a slow and sleepy kite."
}

pub fn Course.marks(self) -> Marks {
  Marks { beach: "the far beach", two_ducks: @two_ducks, three_ducks: @three_ducks }
}

pub fn Course.ducks_for(self, score: Score) -> Int { @marks().ducks_for(score.points()) }

pub fn Course.next(self) -> Course? { Course.all.get(Int(self) + 1) }

pub fn Course.bay(self) -> Bay {
  match self {
    :morning => Bay { length: 140.0, ticks_per_eight: 252, islands: morning_islands }
    :narrows => Bay { length: 175.0, ticks_per_eight: 252, islands: narrows_islands }
    :skerries => Bay { length: 190.0, ticks_per_eight: 240, islands: skerries_islands }
    :squall => Bay { length: 195.0, ticks_per_eight: 168, islands: squall_islands }
    :midnight => Bay { length: 240.0, ticks_per_eight: 320, islands: midnight_islands }
  }
}

fn island(across: Int, along: Int, radius: F64, scenery: Scenery) -> Island {
  Island { center: vec2(F64(across), F64(along)), radius, scenery }
}

// The tub can't go upwind, so no two shores may form a pocket. Every gap is wider than the tub, and
// an island that touches a rope has its center beyond it. courses.tests checks both.
const morning_islands: List<Island> = [
  island(0, 34, 6.0, :palms),
  island(-20, 58, 12.0, :huts),
  island(18, 68, 14.5, :palms),
  island(-7, 86, 4.5, :rocks),
  island(4, 112, 6.0, :lighthouse),
]

const narrows_islands: List<Island> = [
  island(18, 38, 18.0, :huts),
  island(-18, 78, 18.0, :pines),
  island(18, 116, 18.0, :palms),
  island(-18, 152, 16.0, :pines),
  island(10, 156, 3.0, :lighthouse),
]

const skerries_islands: List<Island> = [
  island(2, 26, 2.5, :rocks),
  island(-10, 32, 3.0, :palms),
  island(11, 46, 3.0, :rocks),
  island(-3, 54, 3.0, :rocks),
  island(-17, 68, 6.0, :palms),
  island(5, 76, 3.5, :palms),
  island(-6, 94, 3.0, :rocks),
  island(17, 96, 6.5, :huts),
  island(2, 114, 3.0, :rocks),
  island(-11, 124, 3.0, :palms),
  island(9, 136, 3.5, :rocks),
  island(-3, 148, 3.5, :lighthouse),
  island(-17, 164, 7.0, :rocks),
  island(5, 170, 2.5, :rocks),
  island(17, 172, 5.0, :palms),
]

const squall_islands: List<Island> = [
  island(-2, 28, 5.0, :rocks),
  island(17, 54, 14.0, :pines),
  island(-8, 76, 5.0, :lighthouse),
  island(6, 98, 5.5, :rocks),
  island(-17, 124, 17.0, :pines),
  island(17, 156, 15.0, :huts),
  island(-7, 178, 4.0, :rocks),
]

const midnight_islands: List<Island> = [
  island(-17, 34, 15.0, :huts),
  island(9, 58, 4.5, :lighthouse),
  island(-5, 80, 3.5, :rocks),
  island(18, 108, 18.0, :pines),
  island(-10, 134, 3.5, :rocks),
  island(3, 152, 4.0, :palms),
  island(-18, 182, 18.0, :huts),
  island(17, 212, 12.0, :pines),
  island(-5, 222, 3.5, :lighthouse),
]
