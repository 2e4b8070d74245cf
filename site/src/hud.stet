// What's shown over the stage during a trip.
import browser
import icons { Icon }
import ./art/minimap
import ./game
import ./presses { ThumbButton }
import ./rules/sight { Area }
import ./rules/skip
import ./rules/words
import ./sound
import ./steering

const minimap_width = 440.0

pub view Hud() {
  <div class="hud">
    <Family/>
    <Tally/>
    <Buttons/>
    <Minimap/>
    <News/>
    <div class="thumb-buttons">
      if skip.is_allowed(game.trip) { <SkipButton/> }
      <RumbleButton/>
    </div>
  </div>
}

// Where everything in the Hud is. It and the stage both fill the window.
pub fn panels() -> List<Area> {
  document.query_selector_all(".hud > *").map(panel => {
    box = panel.get_bounding_client_rect()
    Area { left: box.left, top: box.top, right: box.right, bottom: box.bottom }
  })
}

view Family() {
  <section class="family panel">
    <h1>{game.chapter.title}</h1>
    <ul aria-label="The family">
      for rank, elephant in game.trip.herd key rank {
        doing = words.doing(game.trip, rank)
        <li class="is-{doing.name}" class.calf={elephant.member.is_calf}>
          <b>{elephant.member.called}</b> " " <span>{doing.label}</span>
        </li>
      }
    </ul>
  </section>
}

view Tally() {
  live hives = game.trip.hives_disturbed()
  live melons = game.trip.melons_taken()

  <dl class="tally panel">
    <div class.spoiled={@hives > 0}><dt>"Hives disturbed"</dt><dd>"{@hives}"</dd></div>
    <div class.spoiled={@melons > 0}><dt>"Melons taken"</dt><dd>"{@melons}"</dd></div>
    <div class.spoiled={game.trip.seconds > F64(game.night.sunrise)}>
      <dt>"Sunrise"</dt>
      <dd>{words.time_to_sunrise(game.trip, game.night.sunrise)}</dd>
    </div>
  </dl>
}

view Buttons() {
  live sound_label = if sound.is_muted { "Turn the sound on" } else { "Turn the sound off" }

  <div class="buttons">
    <ThumbButton
      class="icon"
      aria-label={@sound_label}
      data-tip={@sound_label}
      data-tip-keys="M"
      on.press={sound.toggle()}
    >
      <Icon name={if sound.is_muted { icons.volume_x } else { icons.volume_2 }}/>
    </ThumbButton>
    <ThumbButton
      class="icon"
      aria-label="Pause"
      data-tip="Pause"
      data-tip-keys="Esc"
      on.press={game.pause(:button)}
    >
      <Icon name={icons.pause}/>
    </ThumbButton>
  </div>
}

view News() {
  live news = words.news(game.trip)
  live of_farmers = words.news_of_farmers(game.trip)

  <div class="news" role="status" aria-atomic="false">
    if game.trip.is_before_first_move() {
      <p class="panel">
        <b>"Press the ground to lead Zuri east, to the river."</b> " {game.chapter.advice}"
      </p>
    } else if @of_farmers is not none or @news is not none {
      <p class="panel">
        if @of_farmers is some(of_farmers) { <b>{of_farmers}</b> " " }
        if @news is some(news) { <span>{news}</span> }
      </p>
    }
  </div>
}

view SkipButton() {
  <ThumbButton
    class="skip primary"
    data-tip="Skip to the map"
    data-tip-keys="K"
    on.press={game.skip_to_the_map()}
  >
    "Skip to the map"
  </ThumbButton>
}

// Its empty on.pointermove makes it hear of a finger that slides off before it's lifted.
view RumbleButton() {
  <button
    class="rumble plain"
    data-holdable=""
    style.--hush="{game.trip.hush}"
    on.pointerdown={steering.press_rumble(event)}
    on.pointermove={}
    on.pointerup={steering.release_pointer(event)}
    on.pointercancel={steering.release_pointer(event)}
    on.contextmenu={event.prevent_default()}
  >
    <Icon name={icons.audio_lines}/>
    "Rumble"
  </button>
}

view Minimap() {
  live size = game.night.land.size

  <canvas
    class="minimap"
    width={minimap_width.to_int_clamped()}
    height={(minimap_width * @size.y / @size.x).to_int_clamped()}
    role="img"
    aria-label="The farms from above, with the river in the east"
    on.mount={await draw_every_frame(element)}
  ></canvas>
}

fn draw_every_frame(canvas: HTMLCanvasElement) {
  pen = canvas.get_context("2d") else return
  loop {
    minimap.draw(pen, game.trip, game.camera)
    _ = await Window.next_frame()
  }
}
