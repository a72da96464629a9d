// What the store sells, and what each tool does to the gravel.
import ./field { Blanket, place_at }
import ./round { Resting }

pub table Tool | label: Str | price: Int {
  broom        | "Broom"    | 150
  screen       | "Screen"   | 900
}

// The widest grain that falls through the screen, in tenths of a millimeter.
pub const mesh = 45
pub const screen_capacity = 300

pub fn mesh_in_words() -> Text { "{mesh / 10}.{mesh % 10} mm" }

pub fn Tool.description(self) -> Text {
  match self {
    :broom => "Sweeps all of a blanket onto the one to its left. It can’t sweep blanket 1."
    :screen => "Throws every grain wider than {mesh_in_words()} into the desert, from a blanket of {screen_capacity} grains at most."
  }
}

pub type Refusal =
  | not_owned
  | day_is_over
  | in_the_air
  | spent
  | first_blanket
  | too_many_grains
  | nothing_to_move

pub type Outcome = moved(grains: Int) | refused(Refusal)

pub fn Tool.moves(self, resting: Resting, blanket: Blanket) -> Bool {
  place_at(resting.x) == :blanket(blanket) and (self == :broom or resting.grain.size > mesh)
}

// The screen's lumps go on the strip of desert past the row, where the picture still shows them.
pub fn Tool.destination(self, x: Int, blanket: Blanket) -> Int {
  match self {
    :broom => x - field.blanket_width
    :screen => field.row_end + 15 + (x - field.left_edge(blanket)) / 3
  }
}

// What would come of using a tool, as far as the gravel decides it.
pub fn Tool.outcome_on(self, ground: [Resting], blanket: Blanket) -> Outcome {
  held = ground.count(resting => place_at(resting.x) == :blanket(blanket))
  moving = ground.count(resting => @moves(resting, blanket))
  match self {
    :broom if blanket == 1 => :refused(:first_blanket)
    :screen if held > screen_capacity => :refused(:too_many_grains)
    else => if moving == 0 { :refused(:nothing_to_move) } else { :moved(moving) }
  }
}
