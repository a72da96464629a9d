// Which grain is which in the picture.
import ../game

pub view Legend() {
  <p class="legend">
    if game.digging.is_dark() {
      <span class="specimen-gold">"Gold or pyrite"</span>
    } else {
      <span class="specimen-gold">"Gold"</span>
      <span class="specimen-pyrite">"Pyrite"</span>
    }
    <span class="specimen-dust">"Dust"</span>
  </p>
}
