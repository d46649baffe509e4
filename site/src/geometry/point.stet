// Whether a piece fits is decided on a grid of whole microns, so that no rounding can tip the
// answer.
import json { Json }

// Two meters each way is far beyond the bench, and keeps products of coordinates from overflowing.
pub const max_coordinate = 2_000_000

pub type Coordinate = Int where -max_coordinate <= it <= max_coordinate

// The distance that two things have to keep between them, in microns.
pub type Gap = Int where 1 <= it <= 10_000

// A position in microns, with y pointing down.
pub data Point is Json { x: Coordinate, y: Coordinate }
