// The game never calls this. It's here for its claim to be proved.
part of grip

// The line can't stick. Once the only holder lets go, it's slack by the second tick.
pub fn letting_go_slackens(take grip: Grip, holder: Holder) -> Bool {
  claim if every other in old grip.holders { other == holder } { result }

  grip.release(holder)
  _ = grip.next_line()
  grip.next_line() == :slack
}
