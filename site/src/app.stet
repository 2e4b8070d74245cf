// Quietly Past the Hives: lead an elephant family to water without waking the bees.
import widgets/tooltips { Tooltips }
import ./commands
import ./hud { Hud }
import ./journal { Journal }
import ./pause { Pause }
import ./screens
import ./stage { Stage }
import ./steering
import ./title { Title }

view Page() {
  <main class="dark" on.keydown={commands.press_key(event)} on.keyup={steering.release_key(event)}>
    if screens.phase is :looking_back(outcome) {
      <Journal outcome={outcome}/>
    } else {
      <Stage/>
      if screens.phase == :choosing { <Title/> } else { <Hud/> }
      if screens.phase == :paused { <Pause/> }
    }
    <Tooltips/>
  </main>
}
