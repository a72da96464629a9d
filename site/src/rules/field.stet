// The ground that grains land on. A position is in centimeters from the upwind edge of the camp.

pub const camp_width = 1200
pub const row_start = 220
pub const blanket_width = 150
pub const blanket_count = 6
pub const row_end = row_start + blanket_count * blanket_width

// Blankets are numbered from the upwind end of the row.
pub type Blanket = Int where 1 <= it <= blanket_count
pub const blankets: List<Blanket> = [1, 2, 3, 4, 5, 6]

pub type Place = blanket(Blanket) | desert

pub fn left_edge(blanket: Blanket) -> Int { row_start + (blanket - 1) * blanket_width }

pub fn place_at(x: Int) -> Place {
  claim every blanket: Blanket {
    (result == :blanket(blanket)) == (left_edge(blanket) <= x < left_edge(blanket) + blanket_width)
  }

  if row_start <= x < row_end { :blanket((x - row_start) / blanket_width + 1) } else { :desert }
}
