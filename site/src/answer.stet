// What makes a drawing right. It's judged by the timing that it gives, and not link by link.
import ./timing { Foot, Link }

// Whether the follower waits for the leader, either directly or through other feet.
pub fn waits_for(links: [Link], follower: Foot, leader: Foot) -> Bool {
  claim result == has_chain(links, follower, leader)
  decreases follower

  for link in links {
    if link.follower != follower { continue }
    if link.leader == leader or waits_for(links, link.leader, leader) { return true }
  }

  false
}

pub spec fn has_chain(links: [Link], follower: Foot, leader: Foot) -> Bool {
  decreases follower

  any link in links {
    link.follower == follower and (link.leader == leader or has_chain(links, link.leader, leader))
  }
}

// A foot only ever waits for feet nearer the head, so waiting never forms a loop.
pub proof fn chain_runs_tailward(links: [Link], follower: Foot, leader: Foot) {
  require has_chain(links, follower, leader)
  claim leader < follower
  decreases follower

  prove every link in links {
    if link.follower == follower and has_chain(links, link.leader, leader) { leader < follower }
  } by {
    chain_runs_tailward(links, link.leader, leader)
  }
}

// A link is idle if a longer chain joins the same two feet. That chain always finishes later, so
// the link can never affect the timing.
pub fn is_idle(links: [Link], link: Link) -> Bool {
  claim result == has_detour(links, link)

  links.any(
    other => other.follower == link.follower and waits_for(links, other.leader, link.leader)
  )
}

pub spec fn has_detour(links: [Link], link: Link) -> Bool {
  any other in links {
    other.follower == link.follower and has_chain(links, other.leader, link.leader)
  }
}

// The links that an answer has to have.
pub fn needed_links(links: [Link]) -> List<Link> {
  claim are_needed(links, result)

  links.filter(link => not is_idle(links, link))
}

pub spec fn are_needed(links: [Link], needed: [Link]) -> Bool {
  (every link in links { has_detour(links, link) or needed.has(link) })
    and every link in needed { links.has(link) and not has_detour(links, link) }
}

pub spec fn implies(links: [Link], others: [Link]) -> Bool {
  every link in others { has_chain(links, link.follower, link.leader) }
}

// A link that one side has and the other doesn't even imply, or none if the drawing is right.
// fairness.stet proves that this is the same as judging by the timing.
pub fn find_mistake(truth: [Link], drawing: [Link]) -> Link? {
  claim (result is none) == (implies(drawing, truth) and implies(truth, drawing))
  claim if result is some(link) {
    (truth.has(link) and not has_chain(drawing, link.follower, link.leader))
      or (drawing.has(link) and not has_chain(truth, link.follower, link.leader))
  }

  for link in truth {
    if not waits_for(drawing, link.follower, link.leader) { return link }
  }

  for link in drawing {
    if not waits_for(truth, link.follower, link.leader) { return link }
  }

  none
}
