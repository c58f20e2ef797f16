// Plays the latest turn back over a few frames. This only affects the picture: the turn itself has
// already been settled.
import ./dive { Dive }
import ./load { Load, Move }

// The loads move during the first half, and any spilled coins sink during the second.
const half = 10
pub const last_frame = 2 * half

pub type FrameNumber = Int where 0 <= it <= last_frame

// A load as it's drawn. `metres` is the depth of the chest, or of the coins if it has spilled, and
// `bubbles` is the depth of the air that it vented.
pub data Figure { load: Load, metres: Int, bubbles: Int? = none }

pub fn figures(dive: Dive, frame: FrameNumber) -> List<Figure> {
  moves = dive.log.last() else return dive.loads.map(each => at_rest(each))
  moves.map(move => figure(move, frame))
}

fn at_rest(load: Load) -> Figure {
  Figure { load, metres: if load.fate is :spilled { load.chest.seabed } else { load.depth } }
}

fn figure(move: Move, frame: FrameNumber) -> Figure {
  if move.before.fate is not :in_water { return at_rest(move.after) }

  if frame < half {
    Figure {
      load: Load { ..move.before, air: move.before.air + move.order },
      metres: partway(move.before.depth, move.after.depth, frame),
      bubbles: if move.order < 0 { partway(move.before.depth, 0, frame) } else { none },
    }
  } else if move.after.fate is :spilled {
    Figure { load: move.after, metres: partway(0, move.after.chest.seabed, frame - half) }
  } else {
    at_rest(move.after)
  }
}

fn partway(from: Int, to: Int, frames: Int) -> Int { from + (to - from) * frames / half }
