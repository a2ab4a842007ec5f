import ./notation { links_of }
import ./timing { strike_times }

test "an idle link may be left out or drawn in" {
  expect find_mistake(links_of("AB BC AC"), links_of("BC AB")) is none
  expect find_mistake(links_of("AB BC CD"), links_of("AB BC CD AD")) is none
  expect needed_links(links_of("AB AD BC CD AE")) == links_of("AB BC CD AE")
}

test "a missing link and an invented one are both mistakes" {
  expect find_mistake(links_of("AB BC"), links_of("AB AC")) == links_of("BC")[0]
  expect find_mistake(links_of("AB AC"), links_of("AB AC BC")) == links_of("BC")[0]
}

// One of the 64 ways to link four feet.
fn wiring(number: Int) -> List<Link> {
  var links = List<Link>()
  for bit, link in links_of("AB AC AD BC BD CD") {
    if (number >> bit) % 2 == 1 { links.push(link) }
  }

  links
}

fn sound_alike(one: [Link], other: [Link]) -> Bool {
  trials = [[9, 1, 1, 1], [1, 9, 1, 1], [1, 1, 9, 1], [1, 1, 1, 9]]
  trials.all(pauses => strike_times(one, pauses) == strike_times(other, pauses))
}

test "on four feet, a drawing is accepted just when it sounds right" {
  for real in 0..64 {
    for drawn in 0..64 {
      is_accepted = find_mistake(wiring(real), wiring(drawn)) is none
      expect is_accepted == sound_alike(wiring(real), wiring(drawn))
    }
  }
}

test "on four feet, a link is idle just when it can't be heard" {
  for number in 0..64 {
    links = wiring(number)
    expect find_mistake(links, needed_links(links)) is none
    for link in links {
      expect is_idle(links, link) == sound_alike(links, links.filter(other => other != link))
    }
  }
}
