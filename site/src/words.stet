// Puts takes, links and objections into English.
import ./evidence { Take }
import ./holds { Hold, ticks_held }
import ./notation { letter }

pub fn listed(items: [Text]) -> Text {
  if items.size < 2 { return items.join("") }
  "{items[..items.size - 1].join(", ")} and {items[items.size - 1]}"
}

pub fn take_title(holds: [Hold]) -> Text {
  if holds.is_empty() { return "The original" }
  "Held " + listed(holds.map(hold => "{letter(hold.foot)} by {hold.ticks}"))
}

// Names the feet that were later than their own holds made them.
pub fn knock_ons(original: [Int], heard: Take) -> Text {
  if heard.holds.is_empty() { return "No foot held" }
  var late = List<Text>()
  for foot, time in heard.times {
    lateness = time - original[foot]
    if lateness > ticks_held(heard.holds, foot) { late.push("{letter(foot)} +{lateness}") }
  }

  if late.is_empty() { "No other foot was late" } else { "Late: {late.join(", ")}" }
}

expect listed(["A"]) == "A" and listed(["A", "B", "C"]) == "A, B and C"
