import widgets/dialog { Dialog }
import widgets/shortcuts
import ./commands
import ./game
import ./presses { ThumbButton }
import ./title { HowToPlay }

pub view Pause() {
  <Dialog
    aria-label="Paused"
    on.close={game.resume(:button)}
    on.keydown={commands.press_key(event)}
  >
    <div class="stack">
      <h2>"Paused"</h2>
      <HowToPlay/>
      <shortcuts.Sheet commands={commands.all}/>
      <div class="row">
        <ThumbButton class="primary" autofocus on.press={game.resume(:button)}>
          "Walk on"
        </ThumbButton>
        <ThumbButton on.press={game.set_out(:button)}>"Start again"</ThumbButton>
        <ThumbButton on.press={game.show_title(:button)}>"Choose a night"</ThumbButton>
      </div>
    </div>
  </Dialog>
}
