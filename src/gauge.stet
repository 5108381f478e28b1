// What a climber needs in order to score changes to a regular maze without flooding all of it.
import ./cube { Cube, Position }
import ./grid { Square }
import ./region { Flood }
import ./score { Counts }

// The loop may be one that the rod can't reach. Counts are true only if `keep` then agrees, and
// otherwise the true score is no higher than theirs.
pub type Measure = too_weak | has_loop | counted(Counts)

// Each change is either kept or undone before the next.
pub trait Gauge {
  // The start has to be one of the region's cells.
  start_at(edit self, start: Position)

  // Takes on the part of the cube whose cells `region` allows. It may return false for a loop.
  load(edit self, cube: Cube, region: Cube) -> Bool

  change(edit self, face: Int, opened: Square, closed: Square)
  undo(edit self, face: Int, opened: Square, closed: Square)

  // Gives up as soon as the maze is sure to score less than the target.
  measure(edit self, target: F64) -> Measure

  // Returns any one of the farthest cells in the maze that was just counted, or none for a loop.
  any_goal(self) -> Position?

  // Keeps the maze that was just counted, or returns false for a loop.
  keep(edit self) -> Bool

  // Returns the goal that a Space would choose in the maze that was last kept.
  goal(self, cube: Cube, start: Position, edit flood: Flood) -> Position
}
