// Puts takes, links and objections into English.
import ./evidence { Objection, Take }
import ./holds { Hold, ticks_held }
import ./notation { letter }
import ./timing { Link }

pub fn listed(items: [Text]) -> Text {
  if items.size < 2 { return items.join("") }
  "{items[..items.size - 1].join(", ")} and {items[items.size - 1]}"
}

pub fn take_title(holds: [Hold]) -> Text {
  if holds.is_empty() { return "The original" }
  "Held " + listed(holds.map(hold => "{letter(hold.foot)} by {hold.ticks}"))
}

// Names the feet that were later than their own holds made them.
pub fn knock_ons(original: [Int], heard: Take) -> Text {
  if heard.holds.is_empty() { return "No foot held" }
  var late = List<Text>()
  for foot, time in heard.times {
    delay = time - original[foot]
    if delay > ticks_held(heard.holds, foot) { late.push("{letter(foot)} +{delay}") }
  }

  if late.is_empty() { "No other foot was late" } else { "Late: {late.join(", ")}" }
}

pub fn link_sentence(link: Link) -> Text {
  "{letter(link.follower)} waits for {letter(link.leader)}"
}

pub fn lateness(ticks: Int) -> Text {
  if ticks == 0 { "on time" } else { "{ticks} late" }
}

pub fn objection_sentence(objection: Objection) -> Text {
  match objection {
    :out_of_turn(link) =>
      "Foot {letter(link.follower)} struck without waiting for {letter(link.leader)}."
    :misjudged(foot, heard, expected) => "Foot {letter(foot)} was {lateness(heard)}, but by your threads it would be {lateness(expected)}."
  }
}

expect listed(["A"]) == "A" and listed(["A", "B", "C"]) == "A, B and C"
