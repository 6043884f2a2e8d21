// Turns the keys and fingers that are down into the state of the line.
import ./kite { Line }

part proved/letting_go_slackens

pub type Holder = space_bar | enter_key | pointer(Int)

pub type Grip { holders: Set<Holder> = Set(), has_unplayed_press: Bool = false }

pub fn Grip.new() -> Grip {
  claim result.holders.is_empty() and not result.has_unplayed_press

  Grip {}
}

pub fn Grip.press(edit self, holder: Holder) {
  claim every other: Holder {
    @holders.has(other) == (other == holder or old @holders.has(other))
  }

  claim @has_unplayed_press

  @holders.add(holder)
  @has_unplayed_press = true
}

pub fn Grip.release(edit self, holder: Holder) {
  claim every other: Holder {
    @holders.has(other) == (other != holder and old @holders.has(other))
  }

  claim @has_unplayed_press == old @has_unplayed_press

  @holders.swap_remove(holder)
}

// Leaves only what's still being held.
pub fn Grip.forget_taps(edit self) {
  claim identical(self, Grip { ..old self, has_unplayed_press: false })

  @has_unplayed_press = false
}

// A press counts for at least one tick, even if it's over before the next frame.
pub fn Grip.next_line(edit self) -> Line {
  claim (result == :slack) == (@holders.is_empty() and not old @has_unplayed_press)
  claim identical(self, Grip { ..old self, has_unplayed_press: false })

  is_held = @has_unplayed_press or not @holders.is_empty()
  @has_unplayed_press = false
  if is_held { :taut } else { :slack }
}
