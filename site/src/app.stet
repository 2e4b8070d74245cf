// Quietly Past the Hives: lead an elephant family to water without waking the bees.
import widgets/tooltips { Tooltips }
import ./commands
import ./game
import ./hud { Hud }
import ./journal { Journal }
import ./pause { Pause }
import ./presses
import ./stage { Stage }
import ./title { Title }

view Page() {
  <main class="dark" on.keydown={commands.press_key(event)} on.keyup={game.release_key(event)}>
    if game.phase is :looking_back(outcome) {
      <Journal outcome={outcome}/>
    } else {
      <Stage/>
      if game.phase == :choosing { <Title/> } else { <Hud/> }
      if game.phase == :paused { <Pause/> }
    }
    <Tooltips/>
  </main>
}
