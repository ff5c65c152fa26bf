// What's painted on a piece of glass.
import ./grid { Axis }

// Positions count from 1. A single number doesn't say which way its word runs.
pub type Numbers = single(Int) | crossing(across: Int, down: Int)

// Two panes that are marked alike are equal, and either can stand in for the other.
pub data Pane { letter: u8, numbers: Numbers }

// The position that the pane must have in a word that runs along this axis.
pub fn Pane.number(self, axis: Axis) -> Int {
  match @numbers {
    :single(number) => number
    :crossing(across, down) => if axis == :across { across } else { down }
  }
}

pub fn Pane.follows(self, previous: Pane, axis: Axis) -> Bool {
  @number(axis) == previous.number(axis) + 1
}

pub fn Pane.is_crossing(self) -> Bool { @numbers is :crossing(_, _) }

// The pane in words, such as "E 2" or "E 2 across 1 down".
pub fn Pane.label(self) -> Text {
  match @numbers {
    :single(number) => "{Char(@letter)} {number}"
    :crossing(across, down) => "{Char(@letter)} {across} across {down} down"
  }
}

expect Pane { letter: 'E', numbers: :crossing(2, 1) }.label() == "E 2 across 1 down"
expect Pane { letter: 'E', numbers: :crossing(2, 1) }.number(:down) == 1
