// Proofs that a thread is dotted just when an answer can do without it. None of this is built into
// the page.
import ./answer { are_needed, chain_runs_tailward, has_chain, has_detour, implies }
import ./timing { Foot, Link }

// A drawing that leaves out every dotted thread is accepted.
pub proof fn needed_links_are_enough(truth: [Link], needed: [Link]) {
  require are_needed(truth, needed)
  claim implies(needed, truth) and implies(truth, needed)

  prove every link in truth { has_chain(needed, link.follower, link.leader) } by {
    chain_survives(truth, needed, link.follower, link.leader)
  }
}

// A drawing that leaves out any other thread is refused.
pub proof fn each_needed_link_is_required(truth: [Link], drawing: [Link], link: Link) {
  require truth.has(link) and not has_detour(truth, link)
  require implies(drawing, truth) and implies(truth, drawing)
  claim drawing.has(link)

  prove every drawn in drawing {
    if drawn.follower == link.follower { not has_chain(drawing, drawn.leader, link.leader) }
  } by {
    if has_chain(drawing, drawn.leader, link.leader) {
      implied_chain(truth, drawing, drawn.leader, link.leader)
      chains_make_a_detour(truth, link, drawn.leader)
    }
  }
}

proof fn chain_survives(truth: [Link], needed: [Link], follower: Foot, leader: Foot) {
  require are_needed(truth, needed) and has_chain(truth, follower, leader)
  claim has_chain(needed, follower, leader)
  decreases max(follower - leader, 0)

  prove every link in truth {
    if link.follower == follower and has_chain(truth, link.leader, leader) {
      has_chain(needed, follower, leader)
    }
  } by {
    chain_runs_tailward(truth, link.leader, leader)
    chain_survives(truth, needed, follower, link.leader)
    chain_survives(truth, needed, link.leader, leader)
    chains_join(needed, follower, link.leader, leader)
  }
}

proof fn chains_make_a_detour(links: [Link], link: Link, middle: Foot) {
  require has_chain(links, link.follower, middle) and has_chain(links, middle, link.leader)
  claim has_detour(links, link)

  prove every other in links {
    if has_chain(links, other.leader, middle) { has_chain(links, other.leader, link.leader) }
  } by {
    chains_join(links, other.leader, middle, link.leader)
  }
}

proof fn implied_chain(links: [Link], implied: [Link], follower: Foot, leader: Foot) {
  require implies(links, implied) and has_chain(implied, follower, leader)
  claim has_chain(links, follower, leader)
  decreases follower

  prove every link in implied {
    if link.follower == follower and has_chain(implied, link.leader, leader) {
      has_chain(links, follower, leader)
    }
  } by {
    implied_chain(links, implied, link.leader, leader)
    chains_join(links, follower, link.leader, leader)
  }
}

proof fn chains_join(links: [Link], follower: Foot, middle: Foot, leader: Foot) {
  require has_chain(links, follower, middle) and has_chain(links, middle, leader)
  claim has_chain(links, follower, leader)
  decreases follower

  prove every link in links {
    if link.follower == follower and has_chain(links, link.leader, middle) {
      has_chain(links, link.leader, leader)
    }
  } by {
    chains_join(links, link.leader, middle, leader)
  }
}
