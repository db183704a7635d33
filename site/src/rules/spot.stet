// The palace is seen from the side, as a grid of cells. A Spot names one of them.

// The outermost columns are always open air, so that a porch at the end of a wing has daylight.
pub const column_count = 19
pub const story_count = 6

// The court takes the middle three columns.
pub const court_west = 8
pub const court_east = 10

// Above the highest story there's one more row, which is the sky itself.
pub const spot_count = column_count * (story_count + 1)

pub type Column = Int where 0 <= it < column_count
pub type Story = Int where 0 <= it <= story_count
pub type SpotIndex = Int where 0 <= it < spot_count

// Columns count from the west, and stories from the ground.
pub data Spot { column: Column, story: Story }

pub fn Spot.new(column: Column, story: Story) -> Spot { Spot { column, story } }

// Returns none for a place that's off the grid.
pub fn Spot.find(column: Int, story: Int) -> Spot? {
  Spot(try Column.of(column), try Story.of(story))
}

pub fn Spot.from_index(index: SpotIndex) -> Spot {
  Spot(index % column_count, index / column_count)
}

pub fn Spot.index(self) -> SpotIndex {
  claim Spot.from_index(result) == self

  @story * column_count + @column
}

pub const all_spots: List<Spot> = List.filled_by(spot_count, index => Spot.from_index(index))

pub fn Spot.west(self) -> Spot? { Spot.find(@column - 1, @story) }
pub fn Spot.east(self) -> Spot? { Spot.find(@column + 1, @story) }
pub fn Spot.above(self) -> Spot? { Spot.find(@column, @story + 1) }

// The cell in the same story, as far from the court on its other side.
pub fn Spot.opposite(self) -> Spot { Spot(column_count - 1 - @column, @story) }

pub fn Spot.is_sky(self) -> Bool { @story == story_count }
pub fn Spot.is_edge(self) -> Bool { @column == 0 or @column == column_count - 1 }
pub fn Spot.is_over_court(self) -> Bool { court_west <= @column <= court_east }
pub fn Spot.is_court(self) -> Bool { @is_over_court() and @story == 0 }

// The cell that has to be built before this one. Upstairs that's the cell below, and on the ground
// it's the next one toward the court.
pub fn Spot.support(self) -> Spot {
  if @story > 0 { return Spot(@column, @story - 1) }
  Spot(if @column < court_west { @column + 1 } else { @column - 1 }, 0)
}

pub type Wing = west | east

pub fn Wing.other(self) -> Wing {
  if self == :west { :east } else { :west }
}

// A wing takes in its edge of the court, under which the doors onto it may be filed.
pub fn Wing.has(self, spot: Spot) -> Bool {
  if self == :west { spot.column <= court_west } else { spot.column >= court_east }
}
