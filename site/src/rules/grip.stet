// Turns the keys and fingers that are down into the state of the line.
import ./kite { Line }

pub type Holder = space_bar | enter_key | pointer(Int)

pub type Grip { holders: Set<Holder> = Set(), has_unplayed_press: Bool = false }

pub fn Grip.new() -> Grip { Grip {} }

pub fn Grip.press(edit self, holder: Holder) {
  @holders.add(holder)
  @has_unplayed_press = true
}

pub fn Grip.release(edit self, holder: Holder) { @holders.swap_remove(holder) }

// A press counts for at least one tick, even if it's over before the next frame.
pub fn Grip.next_line(edit self) -> Line {
  is_held = @has_unplayed_press or not @holders.is_empty()
  @has_unplayed_press = false
  if is_held { :taut } else { :slack }
}
