// The picture of the camp.
import browser
import ../game
import ../grip
import ../picture/scene
import ./gauge { WindGauge }

pub view Stage() {
  <div class="stage">
    <canvas
      id="backdrop"
      aria-hidden="true"
      on.mount={await scene.paint_backdrop(element)}
    ></canvas>
    <canvas
      id="action"
      role="img"
      aria-label="A prospector behind six blankets, with the wind blowing from the left"
      class.aiming={game.phase == :aiming}
      class.armed={grip.is_armed}
      on.pointerdown={grip.press(event)}
      on.pointermove={grip.drag(event)}
      on.pointerup={grip.release(event)}
      on.pointercancel={grip.call_off()}
      on.contextmenu={event.prevent_default()}
      on.mount={await scene.paint_action(element)}
    ></canvas>
    <WindGauge/>
  </div>
}
