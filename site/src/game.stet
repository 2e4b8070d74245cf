// The state of the game, and everything that changes it.
import ./record_book
import ./rules/camera { Camera, framing }
import ./rules/chapter { Chapter }
import ./rules/controls { Controls, is_game_key }
import ./rules/outcome { Outcome }
import ./rules/sight { Area }
import ./rules/skip
import ./rules/trip { Order, longest_step }
import ./rules/vector { Vector, at }
import ./title_walk

// The family plays in the water for this long before the map is shown.
const celebration = 2500ms

// After the map appears or a button changes the screen, a click or tap does nothing for this long.
const settling_time = 500ms

// The last two need an Outcome, which exists only once everyone is at the water.
pub type Phase = choosing | walking | paused | celebrating(Outcome) | looking_back(Outcome)

type Screen = title | trip | pause | map

table screen_of(phase: Phase) -> Screen {
  :choosing                   => :title
  :walking or :celebrating(_) => :trip
  :paused                     => :pause
  :looking_back(_)            => :map
}

// What asked for a change of screen. A click outside the pause counts as a button.
pub type Cause = button | key | game

pub var phase = Phase.choosing
pub var chapter = Chapter.wide_lane
pub var night = @chapter.night(0)
pub var trip = @night.begin()
pub var controls = Controls()
pub var camera = framing(@trip, at(1280.0, 800.0))

// This goes up whenever the land changes, so that the stage knows to paint it again.
pub var land_version = 0

// This goes up with each change of screen, which tells a press on this one from an earlier press.
pub var screens_shown = 0
pub live is_screen_new = settle.running

// A trip goes on until everyone is at the water, and the map is always of one that has got there.
tested claim match @phase {
  :choosing => true
  :walking | :paused => not @trip.is_over()
  :celebrating(result) | :looking_back(result) => outcome.of(@trip, @night.sunrise) == result
}

fn enter(next: Phase, cause: Cause) {
  is_change = screen_of(next) != screen_of(@phase)
  @phase = next
  if not is_change { return }
  @screens_shown += 1
  if cause == :button or screen_of(next) == :map { settle() }
}

action settle() {
  restart if running

  await sleep(settling_time)
  @controls.heed_early_presses()
}

task open_on_the_title { show_title(:game) }

pub fn choose(choice: Chapter) {
  if choice == @chapter and choice != :uncharted { return }
  load(choice)
  show_title(:button)
}

fn load(choice: Chapter) {
  @chapter = choice
  @night = choice.night(Random.below(1_000_000_000))
  @land_version += 1
}

pub fn go_on() {
  load(@chapter.next())
  set_out(:button)
}

pub fn show_title(cause: Cause) {
  enter(:choosing, cause)
  @controls = Controls()
  @trip = title_walk.begin(@night)
  @camera = wanted_camera(@camera.screen)
}

pub fn set_out(cause: Cause) {
  enter(:walking, cause)
  @controls = Controls()
  @trip = @night.begin()
  @camera = wanted_camera(@camera.screen)
}

// A key that's let go during a pause is never reported, so a pause lets go of everything.
pub fn pause(cause: Cause) {
  if @phase != :walking { return }
  enter(:paused, cause)
  @controls = Controls()
}

pub fn resume(cause: Cause) {
  if @phase == :paused { enter(:walking, cause) }
}

task pause_when_left {
  loop {
    await Window.wait_for(["blur"])
    pause(:game)
  }
}

// Moves the game on by one frame, on a canvas of this size.
pub fn advance(seconds: F64, screen: Vector) {
  steps = (seconds / longest_step).ceil().to_int_clamped(0, 100)
  for _ in 0..steps { step(seconds / F64(steps)) }
  @camera.drift_to(wanted_camera(screen), seconds)
}

pub fn look_past(panels: [Area]) { @camera = sight.clear_view(@camera, @trip, panels) }

fn step(seconds: F64) {
  match @phase {
    :choosing => if @trip.is_over() { show_title(:game) } else { title_walk.advance(edit @trip, seconds) }
    :walking => walk(@controls.next_order(@trip.leader().position, @camera), seconds)
    :paused | :celebrating(_) | :looking_back(_) => {}
  }
}

fn walk(order: Order, seconds: F64) {
  // The night's clock waits for the player's first move.
  if @trip.seconds == 0.0 and order == Order {} { return }
  @trip.advance(order, seconds)
  end_if_all_have_arrived()
}

fn end_if_all_have_arrived() {
  result = outcome.of(@trip, @night.sunrise) else return
  enter(:celebrating(result), :game)
  @controls = Controls()
  record_book.enter(@chapter, result.score())
}

task celebrate {
  run while @phase is :celebrating(_)

  await sleep(celebration)
  show_the_map()
}

fn show_the_map() {
  if @phase is :celebrating(result) { enter(:looking_back(result), :game) }
}

pub fn skip_to_the_map() {
  if @phase == :walking {
    @trip = skip.to_the_end(@trip) else return
    end_if_all_have_arrived()
  }

  show_the_map()
}

// The title leaves less room for the stage, so the camera moves in.
fn wanted_camera(screen: Vector) -> Camera {
  framing(@trip, screen, closeness: if @phase == :choosing { 1.35 } else { 1.0 })
}

pub fn press_key(event: KeyEvent) {
  if @phase != :walking or not is_game_key(event.code) { return }
  if event.ctrl or event.meta or event.alt { return }
  event.prevent_default()
  @controls.press_key(event.code)
}

pub fn release_key(event: KeyEvent) {
  // Some browsers press the focused button when Space comes up.
  if @phase == :walking and is_game_key(event.code) { event.prevent_default() }
  @controls.release_key(event.code)
}

pub fn press_rumble(event: PointerEvent) {
  @controls.press_rumble(event.id, is_early: @is_screen_new)
}

pub fn press_pointer(event: PointerEvent) {
  if @phase != :walking or event.button != 0 { return }
  @controls.press_pointer(event.id, at(event.x, event.y), @camera, is_early: @is_screen_new)
}

pub fn move_pointer(event: PointerEvent) {
  @controls.move_pointer(event.id, at(event.x, event.y), @camera)
}

pub fn release_pointer(event: PointerEvent) { @controls.release_pointer(event.id) }
