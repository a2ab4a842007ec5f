// Choosing a centipede.
import icons { Icon }
import widgets/tabs
import ./dice { Dice }
import ./levels { Drummer, Level, WildNumber, wild_count }
import ./session

pub view Lineup() {
  live wild = if session.level is :wild(_) {
    session.level
  } else {
    Level.wild(session.save.progress.last_wild)
  }

  live choices = Drummer.all.map(drummer => Level.band(drummer)) + [@wild]

  <tabs.Tabs
    id="lineup"
    class="lineup"
    aria-label="Centipedes"
    items={@choices}
    selected={session.level}
    on.select={choose(value)}
  >
    view label(level) {
      stars = session.save.progress.best_stars(level).clamp(0, 3)
      <span>
        if level is :wild(_) { "Wild" } else { "{level.title()}" }
      </span>
      if stars > 0 {
        <span class="stars" role="img" aria-label={stars.with_noun("star", "stars")}>
          {"★".repeat(stars)}
        </span>
      }
      if session.save.progress.has_crown(level) {
        <span class="coronet" role="img" aria-label="Crown"><Icon name={icons.crown}/></span>
      }
    }
  </tabs.Tabs>
}

pub view WildPicker(number: WildNumber) {
  var wanted: WildNumber? = number

  <form class="wild" on.submit={if @wanted is some(wanted) { choose(:wild(wanted)) }}>
    <label>"Wild No." <input inputmode="numeric" value={edit @wanted}/></label>
    <button disabled={@wanted is none}>"Go"</button>
    <button type="button" on.click={choose(random_wild())}>
      <Icon name={icons.dices}/>"Another"
    </button>
    if @wanted is none { <small>"From 1 to {wild_count}"</small> }
  </form>
}

// This appears where Hint was, so it ignores the tail of a double click.
pub view NextButton() {
  <button class="primary" on.click={if event.click_count < 2 { choose(next_level()) }}>
    "Next centipede"<Icon name={icons.arrow_right}/>
  </button>
}

fn next_level() -> Level {
  if session.level is :band(drummer) and Drummer.all.get(Int(drummer) + 1) is some(next) {
    return :band(next)
  }

  random_wild()
}

fn random_wild() -> Level { :wild(1 + Dice.below(wild_count)) }

fn choose(level: Level) {
  session.open(level)
  Window.scroll_into_view("stage")
}
