// What's beside the score once the roll is even.
import icons { Icon }
import ./crown { Term, meets }
import ./game { Star }
import ./lineup { NextButton }
import ./session

pub view Applause() {
  <header class="panel-title"><h2>"An even roll!"</h2></header>
  <ul>
    for star in Star.all {
      is_earned = session.stars.has(star)
      <li class.earned={is_earned}>
        <span class="star" role="img" aria-label={if is_earned { "Earned" } else { "Missed" }}>
          <Icon name={icons.star}/>
        </span>
        {requirement(star)}
      </li>
    }
  </ul>
  <Crown/>
  <NextButton/>
}

view Crown() {
  live missed = Term.all.filter(term => not meets(session.game, session.level.par(), term))

  <div class="crown" class.crowned={@missed.is_empty()}>
    <span class="star"><Icon name={icons.crown}/></span>
    <div>
      if @missed.is_empty() {
        <b>"Crown earned"</b>
        <p>
          "Three stars, nothing in doubt, and no more takes than the snails’ {session.snails_score}."
        </p>
      } else {
        <b>"Crown missed"</b>
        for term in @missed { <p>{shortfall(term)}</p> }
      }
    </div>
  </div>
}

fn shortfall(term: Term) -> Text {
  match term {
    :three_stars => "It needs all three stars."
    :no_doubt => "{session.pairs_in_doubt.with_noun("pair was", "pairs were")} left in doubt."
    :snails_pace =>
      "It took too many takes: {session.game.takes_used()}, to the snails’ {session.snails_score}."
  }
}

fn requirement(star: Star) -> Text {
  match star {
    :few_takes => "At most {session.level.par()} takes (you used {session.game.takes_used()})"
    :no_guessing => "No wrong guesses"
    :no_hints => "No hints"
  }
}
