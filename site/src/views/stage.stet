// The picture of the camp.
import browser
import ../picture/scene

pub view Stage() {
  <div class="stage">
    <canvas
      id="backdrop"
      aria-hidden="true"
      on.mount={await scene.paint_backdrop(element)}
    ></canvas>
    <canvas
      id="action"
      role="img"
      aria-label="A prospector behind six blankets, with the wind blowing from the left"
      on.mount={await scene.paint_action(element)}
    ></canvas>
  </div>
}
