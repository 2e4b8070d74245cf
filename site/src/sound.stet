// Listens to the trip, and plays what it hears.
import browser
import storage
import ./game
import ./instruments { Drone }
import ./screens

data Band { audio: AudioContext, rumble: Drone, bees: Drone }

var band: Band? = none

live muted = storage.slot("muted", false)
pub live is_muted = @muted.value

pub fn toggle() { @muted.set(not @is_muted) }

// A browser allows sound only from a click or a key press, so the button that sets out calls this.
pub fn wake() {
  if @band is not none or not window.supports("AudioContext") { return }
  audio = AudioContext()
  @band = Band {
    audio,
    rumble: Drone(audio, [44.0, 47.5], 210.0),
    bees: Drone(audio, [221.0, 228.0, 243.0], 1400.0),
  }
}

task accompany {
  run while screens.phase == :walking and not @is_muted

  var incidents = game.trip.trail.incidents.size, strides = game.trip.trail.strides_by(:zuri)
  loop {
    await sleep(80ms)
    players = @band else continue
    keep_up_drones(players)
    if game.trip.trail.strides_by(:zuri) / 2 > strides / 2 { instruments.footfall(players.audio) }
    strides = game.trip.trail.strides_by(:zuri)

    // The range is empty if the trip has been started again.
    for index in incidents..game.trip.trail.incidents.size {
      match game.trip.trail.incidents[index].mishap {
        :nudged_a_wire => instruments.twang(players.audio)
        :took_fright => instruments.squeal(players.audio)
        :took_a_melon => instruments.crunch(players.audio)
        :was_seen => {}
      }
    }

    incidents = game.trip.trail.incidents.size
  }
}

fn keep_up_drones(players: Band) {
  now = players.audio.current_time
  swarms = game.trip.hives.count(hive => hive.are_bees_out())
  players.rumble.keep_up(game.trip.hush * 0.2, now)
  players.bees.keep_up(F64(min(swarms, 9)).sqrt() * 0.012, now)
}

// If he first barks in a part of the trip that's skipped, he isn't heard over the map.
task hear_the_dog {
  run while game.trip.watch.alarm != :asleep and screens.phase is not :looking_back(_)

  if not @is_muted and @band is some(players) { instruments.bark(players.audio) }
}

task greet_the_river {
  run while screens.phase is :celebrating(_)

  if not @is_muted and @band is some(players) { instruments.fanfare(players.audio) }
}
