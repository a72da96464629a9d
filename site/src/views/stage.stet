// The middle of the page: the picture of the camp, which takes the pointer, or else the board that
// holds the store or the account.
import browser
import ../game
import ../grip
import ../picture/scene
import ./gauge { WindGauge }

pub view Stage() {
  <div class="stage">
    <Backdrop/>
    <canvas
      id="action"
      role="img"
      aria-label="A prospector behind six blankets, with the wind blowing from the left"
      class.aiming={game.phase == :aiming}
      class.armed={grip.is_armed}
      on.pointerdown={grip.press(event)}
      on.pointermove={grip.drag(event)}
      on.pointerup={grip.release(event)}
      on.pointercancel={game.call_off_drag()}
      on.contextmenu={event.prevent_default()}
      on.mount={await scene.paint_action(element)}
    ></canvas>
    <WindGauge/>
  </div>
}

// This takes the camp's place between a season's days. A dialog would shut off the top bar.
pub view Board(label: Str, children: view()) {
  <div class="between-days">
    <Backdrop/>
    // The focus starts here, so that a key which is still held doesn't spend any money.
    <section id="board" aria-label={label} tabindex="-1" autofocus>children()</section>
  </div>
}

view Backdrop() {
  <canvas id="backdrop" aria-hidden="true" on.mount={await scene.paint_backdrop(element)}></canvas>
}
