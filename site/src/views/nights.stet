// Choosing a night, and the stars that it has earned.
import icons { Icon }
import ../game
import ../rules/level { Level }
import ../rules/stars { Star }
import ../words

pub view Nights() {
  <nav class="nights" aria-label="Nights">
    for level in Level.all {
      count = game.chart.value.stars_for(level)
      <button
        class="ghost"
        aria-label="Night {level.number()}, {count.with_noun("star", "stars")}"
        aria-pressed={level == game.level}
        on.click={game.deal(level)}
      >
        <span><span class="wide-only">"Night "</span>"{level.number()}"</span>
        <span class="stars">
          for i in 0..Star.all.size { <Icon name={icons.star} class.earned={i < count}/> }
        </span>
      </button>
    }
  </nav>
}

pub view EarnedStars() {
  <ul class="stars verdict">
    for star in Star.all {
      is_earned = game.stars.has(star)
      <li class.earned={is_earned}>
        <Icon name={icons.star} class.earned={is_earned}/>
        if not is_earned { <span class="sr-only">"Not earned: "</span> }
        {words.star_label(star, game.night)}
      </li>
    }
  </ul>
}
