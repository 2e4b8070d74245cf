// The page that's shown at the river: the map of the trip, and how it went.
import browser
import icons { Icon }
import extra/zoomable { Zoomable }
import ./art/chart { Chart, Symbol }
import ./game
import ./rules/family { Member }
import ./rules/outcome { Outcome, Star }
import ./rules/vector { at }
import ./rules/words

// The route is drawn from start to finish in this many milliseconds.
const drawing_time = 4000.0

pub view Journal(outcome: Outcome) {
  var chosen: Member? = none

  <section class="journal light">
    <div class="sheet"><RouteMap chosen={@chosen}/></div>
    <div class="notes">
      <Key/>
      <hgroup>
        <p>"All {game.trip.herd.size} are at the water"</p>
        <h1 tabindex="-1" autofocus>{words.verdict(outcome)}</h1>
      </hgroup>
      <Stars outcome={outcome}/>
      <Actions/>
      <Walkers chosen={edit @chosen}/>
    </div>
  </section>
}

view RouteMap(chosen: Member?) {
  var share_drawn = 0.0
  live size = chart.size_for(game.trip.land)

  task retrace {
    started = await Window.next_frame()
    if Window.matches_media("(prefers-reduced-motion: reduce)") { @share_drawn = 1.0 }
    while @share_drawn < 1.0 {
      @share_drawn = min(1.0, (await Window.next_frame() - started) / drawing_time)
    }
  }

  task redraw {
    restart on @share_drawn, chosen

    await next_draw()
    canvas = document.element("canvas#chart")
    await draw_now_and_after_resets(canvas, () => draw_on(canvas, @share_drawn, chosen))
  }

  <Zoomable label="Map of the trip" fills wheel_zooms most={5.0}>
    <canvas
      id="chart"
      width={@size.0}
      height={@size.1}
      role="img"
      aria-label="The route, with {game.trip.trail.footprints.size.with_noun("footprint", "footprints")}"
    ></canvas>
  </Zoomable>
}

// A browser that resets its graphics gives each canvas back empty.
fn draw_now_and_after_resets(canvas: HTMLCanvasElement, draw: fn()) {
  loop {
    draw()
    _ = await canvas.next_contextrestored()
  }
}

fn draw_on(canvas: HTMLCanvasElement, share: F64, chosen: Member?) {
  pen = canvas.get_context("2d") else return
  seconds = game.trip.seconds * share
  chart.draw(pen, Chart { trip: game.trip, title: game.chapter.title, seconds, chosen })
}

// This repeats the map's own key, on a screen where that's too small to read.
view Key() {
  <ul class="key" aria-label="Key to the map">
    for symbol in Symbol.all {
      <li>
        <canvas
          width="80"
          height="48"
          aria-hidden="true"
          on.mount={await draw_now_and_after_resets(element, () => draw_sample(element, symbol))}
        ></canvas>
        {symbol.label}
      </li>
    }
  </ul>
}

fn draw_sample(canvas: HTMLCanvasElement, symbol: Symbol) {
  pen = canvas.get_context("2d") else return
  chart.draw_symbol(pen, symbol, at(F64(canvas.width), F64(canvas.height)) / 2.0)
}

view Stars(outcome: Outcome) {
  <ul class="stars" aria-label="Stars">
    for star in Star.all {
      is_earned = outcome.has(star)
      <li class.earned={is_earned}>
        <span role="img" aria-label={if is_earned { "Star earned" } else { "Star missed" }}>
          <Icon name={icons.star}/>
        </span>
        {words.account_of(star, outcome)}
      </li>
    }
  </ul>
}

view Walkers(edit chosen: Member?) {
  <div>
    <h2>"Pick out one set of tracks"</h2>
    <ul class="walkers">
      for elephant in game.trip.herd key elephant.member {
        member = elephant.member
        <li>
          <button
            class="plain"
            aria-pressed={@chosen == member}
            style.--track={member.color}
            on.click={@chosen = if @chosen == member { none } else { member }}
          >
            <span><b>{member.called}</b> ", {member.part}"</span>
            <small>{words.doings_of(member, game.trip.trail)}</small>
          </button>
        </li>
      }
    </ul>
  </div>
}

view Actions() {
  <div class="actions">
    <button class="primary" on.click={game.go_on()}>"Next: {game.chapter.next().title}"</button>
    <button on.click={game.set_out(:button)}>"Try again"</button>
    <button on.click={game.show_title(:button)}>"All nights"</button>
    <button on.click={save_map()}>"Save map"</button>
  </div>
}

// The map is drawn afresh, since the one on the page may be only half done.
action save_map() {
  skip if running

  canvas = document.create_element("canvas")
  (width, height) = chart.size_for(game.trip.land)
  canvas.width = width
  canvas.height = height
  draw_on(canvas, 1.0, none)
  name = "{game.chapter.title}.png"
  picture = await canvas.blob("image/png") else panic("the map couldn't be made into a picture")
  Files.download(File([picture], name, type: "image/png"))
}
