// Which screen is showing.
import ./presses { Cause }
import ./rules/outcome { Outcome }

// The last two need an Outcome, which exists only once everyone is at the water.
pub type Phase = choosing | walking | paused | celebrating(Outcome) | looking_back(Outcome)

pub type Screen = title | trip | pause | map

table screen_of(phase: Phase) -> Screen {
  :choosing                   => :title
  :walking or :celebrating(_) => :trip
  :paused                     => :pause
  :looking_back(_)            => :map
}

pub var phase = Phase.choosing

pub fn enter(next: Phase, cause: Cause) {
  is_change = screen_of(next) != screen_of(@phase)
  @phase = next
  if is_change { presses.note_new_screen(screen_of(next), cause) }
}
