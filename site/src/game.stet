// The night that's chosen and the trip through it, from setting out to the map.
import ./presses { Cause }
import ./record_book
import ./rules/camera { Camera, framing }
import ./rules/chapter { Chapter }
import ./rules/outcome
import ./rules/sight { Area }
import ./rules/skip
import ./rules/trip { Order, longest_step }
import ./rules/vector { Vector, at }
import ./screens
import ./steering
import ./title_walk

// The family plays in the water for this long before the map is shown.
const celebration = 2500ms

pub var chapter = Chapter.wide_lane
pub var night = @chapter.night(0)
pub var trip = @night.begin()
pub var camera = framing(@trip, at(1280.0, 800.0))

// This goes up whenever the land changes, so that the stage knows to paint it again.
pub var land_version = 0

// A trip goes on until everyone is at the water, and the map is always of one that has got there.
tested claim match screens.phase {
  :choosing => true
  :walking | :paused => not @trip.is_over()
  :celebrating(result) | :looking_back(result) => outcome.of(@trip, @night.sunrise) == result
}

task open_on_the_title { show_title(:game) }

pub fn choose(choice: Chapter) {
  if choice == @chapter and choice != :uncharted { return }
  load(choice)
  show_title(:button)
}

fn load(choice: Chapter) {
  @chapter = choice
  @night = choice.night(Random.below(1_000_000_000))
  @land_version += 1
}

pub fn go_on() {
  load(@chapter.next())
  set_out(:button)
}

pub fn show_title(cause: Cause) {
  screens.enter(:choosing, cause)
  steering.let_go()
  @trip = title_walk.begin(@night)
  @camera = wanted_camera(@camera.screen)
}

pub fn set_out(cause: Cause) {
  screens.enter(:walking, cause)
  steering.let_go()
  @trip = @night.begin()
  @camera = wanted_camera(@camera.screen)
}

// A key that's let go during a pause is never reported, so a pause lets go of everything.
pub fn pause(cause: Cause) {
  if screens.phase != :walking { return }
  screens.enter(:paused, cause)
  steering.let_go()
}

pub fn resume(cause: Cause) {
  if screens.phase == :paused { screens.enter(:walking, cause) }
}

task pause_when_left {
  loop {
    await Window.wait_for(["blur"])
    pause(:game)
  }
}

// Moves the game on by one frame, on a canvas of this size.
pub fn advance(seconds: F64, screen: Vector) {
  steps = (seconds / longest_step).ceil().to_int_clamped(0, 100)
  for _ in 0..steps { step(seconds / F64(steps)) }
  @camera.drift_to(wanted_camera(screen), seconds)
}

pub fn look_past(panels: [Area]) { @camera = sight.clear_view(@camera, @trip, panels) }

fn step(seconds: F64) {
  match screens.phase {
    :choosing if @trip.is_over() => show_title(:game)
    :choosing => title_walk.advance(edit @trip, seconds)
    :walking => walk(steering.next_order(@trip.leader().position, @camera), seconds)
    :paused | :celebrating(_) | :looking_back(_) => {}
  }
}

fn walk(order: Order, seconds: F64) {
  // The night's clock waits for the player's first move.
  if @trip.is_before_first_move() and order == Order {} { return }
  @trip.advance(order, seconds)
  end_if_all_have_arrived()
}

fn end_if_all_have_arrived() {
  result = outcome.of(@trip, @night.sunrise) else return
  screens.enter(:celebrating(result), :game)
  steering.let_go()
  record_book.enter(@chapter, result.score())
}

task celebrate {
  run while screens.phase is :celebrating(_)

  await sleep(celebration)
  show_the_map()
}

fn show_the_map() {
  if screens.phase is :celebrating(result) { screens.enter(:looking_back(result), :game) }
}

pub fn skip_to_the_map() {
  if screens.phase == :walking {
    @trip = skip.to_the_end(@trip) else return
    end_if_all_have_arrived()
  }

  show_the_map()
}

// The title leaves less room for the stage, so the camera moves in.
fn wanted_camera(screen: Vector) -> Camera {
  framing(@trip, screen, shot: if screens.phase == :choosing { :close_up } else { :for_steering })
}
