import icons { Icon }

import ./bake { Stars }

pub view StarRow(stars: Stars, is_award: Bool = false) {
  <span class="stars" class.award={is_award} role="img" aria-label="{stars} of 3 stars">
    for i in 0..3 {
      <span class.won={i < stars}><Icon name={icons.star}/></span>
    }
  </span>
}
