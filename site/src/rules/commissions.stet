// What the queen asks of a palace. Each commission shows off something that light can do.
import ./light { band_of }
import ./motifs { motif_for }
import ./palace { Palace }
import ./paths { Counted, a_best_path_has, most_along }
import ./spot { Spot, court_east, court_west }

part fairness
part requests

pub table Commission | title: Str            | goal: Int {
  first_light        | "First Light"         | 1
  oil_store          | "Oil for the Winter"  | 9
  inner_room         | "The Inner Room"      | 3
  well_rooms         | "A Piece of the Sky"  | 4
  grandstand         | "The Grandstand"      | 4
  every_motif        | "The Pattern Book"    | 4
  hidden_fresco      | "The Hidden Leaper"   | 1
  long_vista         | "The Long Vista"      | 5
  magazines          | "The Great Magazines" | 90
  deep_well          | "The Deep Well"       | 5
  gallery            | "The Painted House"   | 30
  labyrinth          | "The Labyrinth"       | 70
}

pub table request(commission: Commission) -> Str {
  :first_light   => "Build a hall beside the court, and let the painters finish a fresco."
  :oil_store     => "Store 9 jars. A storeroom goes dark far from the court, with a room on its roof."
  :inner_room    => "Carry bright light 3 rooms deep. Open folding doors lose less than a doorway."
  :well_rooms    => "Make 4 rooms bright from light wells. Stack wells to reach the upper stories."
  :grandstand    => "Have 4 porches look onto the court. They can stand on halls, or on each other."
  :every_motif   => "Collect all 4 scenes, which are painted in light of 5, 6, 7, and 8 or more."
  :hidden_fresco => "Leave a finished fresco in the dark. Shut doors let no light through."
  :long_vista    => "Carry bright light 5 rooms deep. You can't spare any for the shade of a wall."
  :magazines     => "Have 90 jars in store at once."
  :deep_well     => "Make a room bright with light that has come 5 stories down a well."
  :gallery       => "Have 30 frescoes in rooms that are still bright."
  :labyrinth     => "Have 70 rooms that hold either oil, or a fresco in bright light."
}

// Whether this is the most that any best path to a bright room has, or 0 if there's no such room.
spec fn is_the_most(palace: Palace, counted: Counted, most: Int) -> Bool {
  most >= 0 and every least: Int {
    is_reached = any room in bright_rooms(palace) {
      a_best_path_has(palace.daylight, counted, room, least)
    }

    if least > 0 { is_reached == (most >= least) }
  }
}

pub fn Commission.progress(self, palace: Palace) -> Int {
  // Where several paths tie for a room's best, whichever serves the player best is credited.
  claim if self is :inner_room | :long_vista { is_the_most(palace, :rooms, result) }
  claim if self == :deep_well { is_the_most(palace, :well_stories, result) }
  claim if self == :well_rooms {
    result == bright_rooms(palace)
      .count(room => a_best_path_has(palace.daylight, :well_stories, room, 1))
  }

  match self {
    :first_light => palace.frescoes.size
    :oil_store | :magazines => palace.jar_count()
    :inner_room | :long_vista => most_to_a_bright_room(palace, :rooms)
    :well_rooms =>
      bright_rooms(palace).count(room => most_along(palace.daylight, :well_stories, room) > 0)
    :deep_well => most_to_a_bright_room(palace, :well_stories)
    :grandstand =>
      palace.plan().pieces.count((spot, piece) => piece == :porch and faces_court(spot))
    :every_motif => Set.of(palace.frescoes.values().map(motif_for)).size
    :hidden_fresco => palace.frescoes.count((spot, _) => band_of(palace.daylight.at(spot)) == :dark)
    :gallery => palace.plan().rooms().count(room => shows_fresco(palace, room))
    :labyrinth =>
      palace.plan().rooms().count(room => shows_fresco(palace, room) or holds_oil(palace, room))
  }
}

pub fn Commission.is_met(self, palace: Palace) -> Bool { @progress(palace) >= @goal }

fn is_bright(palace: Palace, room: Spot) -> Bool { band_of(palace.daylight.at(room)) == :bright }

fn bright_rooms(palace: Palace) -> List<Spot> {
  palace.plan().rooms().filter(room => is_bright(palace, room))
}

fn shows_fresco(palace: Palace, room: Spot) -> Bool {
  palace.frescoes.has(room) and is_bright(palace, room)
}

fn holds_oil(palace: Palace, room: Spot) -> Bool { (palace.jars.get(room) else 0) > 0 }

fn most_to_a_bright_room(palace: Palace, counted: Counted) -> Int {
  bright_rooms(palace).map(room => most_along(palace.daylight, counted, room)).max() else 0
}

fn faces_court(spot: Spot) -> Bool {
  spot.column == court_west - 1 or spot.column == court_east + 1
}
