// Every centipede: the band, which teaches the game, and the wild ones, which go by number.
import json { Json }
import ./notation { links_of }
import ./puzzle { Puzzle }
import ./wild { hatch }

// Par is the number of takes that earns a star.
pub table Drummer | title: Str | par: Int | links: Str {
  pip             | "Pip"      | 3        | "AB AC CD"
  mabel           | "Mabel"    | 4        | "AB AC BD CD DE"
  otto            | "Otto"     | 4        | "AB AC BD CD AE CE BF EF"
  juno            | "Juno"     | 4        | "AB AC AD BE DE CF EF CG DG"
  basil           | "Basil"    | 5        | "AB AD AE CE AF DF DG EG BH GH"
  zelda           | "Zelda"    | 5        | "AC BC AD BD BE CE AF CF FG EH FH DI GI"
  maestro         | "Maestro"  | 6        | "BC AD BD AE BF EF CG CH FH DI GI HJ"
}

// The pauses of the stumble, and then those of an even roll.
table pauses_of(drummer: Drummer) -> (List<Int>, List<Int>) {
  :pip     => ([2, 2, 5, 2], [2, 2, 4, 2])
  :mabel   => ([2, 1, 6, 2, 2], [2, 2, 4, 2, 2])
  :otto    => ([2, 3, 1, 4, 2, 4], [2, 2, 4, 4, 2, 4])
  :juno    => ([2, 2, 3, 6, 2, 3, 4], [2, 2, 4, 6, 2, 4, 4])
  :basil   => ([4, 1, 2, 5, 4, 5, 2, 4], [4, 2, 2, 6, 4, 4, 2, 4])
  :zelda   => ([4, 4, 2, 8, 2, 3, 3, 6, 4], [4, 2, 2, 8, 2, 4, 4, 6, 4])
  :maestro => ([5, 2, 6, 2, 5, 4, 5, 1, 6, 4], [4, 2, 6, 2, 6, 4, 4, 2, 6, 4])
}

pub const wild_count = 9999

pub type WildNumber = Int where 1 <= it <= wild_count
pub type Level = band(drummer: Drummer) | wild(number: WildNumber)
pub Drummer is Json
pub Level is Json

pub fn Level.title(self) -> Text {
  match self {
    :band(drummer) => drummer.title
    :wild(number) => "Wild No. {number}"
  }
}

pub fn Level.par(self) -> Int {
  match self {
    :band(drummer) => drummer.par
    :wild(number) => wild_feet(number) - 1
  }
}

pub fn Level.puzzle(self) -> Puzzle {
  match self {
    :band(drummer) => {
      (pauses, cure) = pauses_of(drummer)
      Puzzle.checked(links_of(drummer.links), pauses, cure) else panic("a drummer has no even roll")
    }
    :wild(number) => hatch(number, wild_feet(number), 3)
  }
}

fn wild_feet(number: WildNumber) -> Size { 7 + number % 4 }

pub table advice(level: Level) -> Str {
  :band(:pip)     => "A foot that comes late without a snail is waiting for another late foot. Join their letters with a thread."
  :band(:mabel)   => "One of Mabel’s feet waits for two others. A small delay vanishes if that foot was already waiting for something slower."
  :band(:otto)    => "If C waits for B, and B waits for A, a thread from A to C could never be heard. You needn’t draw threads like that."
  :band(:juno)    => "You have two snails. Give them different delays, and one take can answer two questions."
  :band(:basil)   => "Some feet wait for nobody. They just count from the start of the fill."
  :band(:zelda)   => "Two feet that strike together can’t be waiting for each other."
  :band(:maestro) => "Ten feet, and very proud of them all. Make every take count."
  :wild(_)        => "Fresh from under a log. There are thousands more where this one came from."
}
