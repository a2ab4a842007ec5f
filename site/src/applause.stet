// What's beside the score once the roll is even.
import icons { Icon }
import ./game { Star }
import ./lineup { NextButton }
import ./session

pub view Applause() {
  <header class="panel-title"><h2>"An even roll!"</h2></header>
  <ul>
    for star in Star.all {
      is_earned = session.stars.has(star)
      <li class.earned={is_earned}>
        <span class="star" role="img" aria-label={if is_earned { "Earned" } else { "Missed" }}>
          <Icon name={icons.star}/>
        </span>
        {requirement(star)}
      </li>
    }
  </ul>
  <NextButton/>
}

fn requirement(star: Star) -> Text {
  match star {
    :few_takes => "At most {session.level.par()} takes (you used {session.game.takes_used()})"
    :no_guessing => "No wrong guesses"
    :no_hints => "No hints"
  }
}
