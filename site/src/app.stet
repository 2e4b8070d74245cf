// Quietly Past the Hives: lead an elephant family to water without waking the bees.
import ./commands
import ./game
import ./pause { Pause }
import ./stage { Stage }
import ./title { Title }

view Page() {
  <main class="dark" on.keydown={commands.press_key(event)} on.keyup={game.release_key(event)}>
    <Stage/>
    match game.phase {
      :choosing => <Title/>
      :walking => {}
      :paused => <Pause/>
    }
  </main>
}
