// The first screen, where the player chooses a night.
import icons { Icon }
import ./game
import ./record_book
import ./rules/chapter { Chapter }
import ./rules/records { Score }
import ./rules/words
import ./sound

pub view Title() {
  <section class="title" aria-labelledby="title-heading">
    <h1 id="title-heading">"Quietly Past " <em>"the Hives"</em></h1>
    <p class="pitch">
      "Lead an elephant family to the river, between farms fenced with beehives. One nudge sets a whole row swinging, and the calves cut every corner behind you."
    </p>
    <ol class="nights" aria-label="Nights">
      for chapter in Chapter.all {
        <li>
          <button
            class="plain"
            aria-pressed={chapter == game.chapter}
            on.click={game.choose(chapter)}
          >
            <span class="night-number">"{Int(chapter) + 1}"</span>
            <span class="night-title">{chapter.title}</span>
            if chapter == :uncharted {
              <small>"new each time"</small>
            } else {
              <Best score={record_book.best_on(chapter)}/>
            }
          </button>
        </li>
      }
    </ol>
    <button class="primary set-out" autofocus on.click={begin()}>"Set out"</button>
    <HowToPlay/>
  </section>
}

fn begin() {
  sound.wake()
  game.set_out(:button)
}

view Best(score: Score?) {
  live stars = score?.stars else 0

  if score is some(best) { <small>{words.clock(best.seconds)}</small> }
  <span class="stars" role="img" aria-label="{@stars} of 4 stars">
    for star in 0..4 { <Icon name={icons.star} class.earned={star < @stars}/> }
  </span>
}

pub view HowToPlay() {
  <dl class="how">
    <div>
      <dt>"Steer"</dt>
      <dd>"Press the ground" <span class="with-keys">", or use the arrow keys"</span></dd>
    </div>
    <div>
      <dt>"Rumble"</dt>
      <dd>
        "Hold "
        <span class="with-keys"><kbd>"Space"</kbd> " or "</span>
        "the button. The family bunches up, but walks at half speed"
      </dd>
    </div>
  </dl>
}
