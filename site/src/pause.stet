import widgets/dialog { Dialog }
import widgets/shortcuts
import ./commands
import ./game
import ./title { HowToPlay }

pub view Pause() {
  <Dialog
    aria-label="Paused"
    on.close={game.resume(:button)}
    on.keydown={commands.press_key(event)}
  >
    <div class="stack">
      <h2>"Paused"</h2>
      <HowToPlay/>
      <shortcuts.Sheet commands={commands.all}/>
      <div class="row">
        <button class="primary" autofocus on.click={game.resume(:button)}>"Walk on"</button>
        <button on.click={game.set_out(:button)}>"Start again"</button>
        <button on.click={game.show_title(:button)}>"Choose a night"</button>
      </div>
    </div>
  </Dialog>
}
