// Short ways to write a test's inputs by hand. Generated ones come from samples.tests.
import ./readings { Amount, Places, Point, Rating, Reading }

// Each pair is a stage and its flow.
pub fn rating_of(pairs: [(Amount, Amount)], places: Places = 2) -> Rating {
  Rating.new(pairs.map(((stage, flow)) => Point { stage, flow }), places)
}

// The readings have commas between them.
pub fn series_of(text: Str) -> List<Reading> { text.split(',').map(cell => Reading.parse(cell)) }
