// Quietly Past the Hives: lead an elephant family to water without waking the bees.
import ./game
import ./stage { Stage }

view Page() {
  <main class="dark" on.keydown={game.press_key(event)} on.keyup={game.release_key(event)}>
    <Stage/>
  </main>
}
