// A row of three stars, of which `count` are lit.
import icons { Icon }

pub view Stars(count: Int) {
  <span class="stars" role="img" aria-label="{count} of 3 stars">
    for i in 0..3 {
      <span class.lit={i < count}><Icon name={icons.star}/></span>
    }
  </span>
}
