// Feet are lettered from the head, on the page and in the source.
import ./timing { Foot, Link }

pub fn letter(foot: Foot) -> Text { "{Char(u8(foot) + 'A')}" }

// Reads links that are written in the source. "AB AC" says that B and C both wait for A.
pub fn links_of(pairs: Str) -> List<Link> {
  pairs.words().list().map(pair => Link { leader: pair[0] - 'A', follower: pair[1] - 'A' })
}

expect letter(2) == "C"
expect links_of("AB BD") == [Link { leader: 0, follower: 1 }, Link { leader: 1, follower: 3 }]
