import test_tabs { open_tab, role }
import ./dice { Dice }
import ./helpers { SilentSpeaker, draw }
import ./levels { Drummer }
import ./speaker { Speaker }

with test_tabs, Speaker = SilentSpeaker {}

data LoadedDice { is_high: Bool }

LoadedDice is Dice {
  fn below(self, n: Int) -> Int {
    if @is_high { n - 1 } else { 0 }
  }
}

// The wild numbers that open after the band's last centipede, and then after "Another".
fn numbers_drawn() -> List<Text> {
  tab = open_tab("/")
  tab.click("Maestro")
  draw(tab, Drummer.maestro.links)
  tab.click("Check")
  while tab.count(role(:button, "Hint")) == 1 { tab.click("Hint") }
  tab.click("Next centipede")
  after_band = tab.value("Wild No.")
  tab.type("Wild No.", "43")
  tab.click("Go")
  tab.click("Another")
  [after_band, tab.value("Wild No.")]
}

test "the lowest draw opens Wild No. 1" with Dice = LoadedDice { is_high: false } {
  expect numbers_drawn() == ["1", "1"]
}

test "the highest draw opens Wild No. 9999" with Dice = LoadedDice { is_high: true } {
  expect numbers_drawn() == ["9999", "9999"]
}

test "the page's own dice vary" {
  numbers = numbers_drawn()
  expect numbers[0] != numbers[1]
}
