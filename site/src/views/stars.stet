// A star for each wish, filled in if it was granted.
import icons { Icon }

pub view Stars(earned: Int, out_of: Int) {
  <span class="stars" role="img" aria-label="{earned} of {out_of} stars">
    for i in 0..out_of {
      <span class.earned={i < earned}><Icon name={icons.star}/></span>
    }
  </span>
}
