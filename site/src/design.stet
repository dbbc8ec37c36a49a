// A street that was laid out by hand. sketch.stet explains how it and its solution are written.
import ./level { Level }
import ./sketch

pub data Design { name: Text, advice: Text, solution: Text, drawing: Text }

// This is none if the street can't be read, or its solution doesn't win.
pub fn Design.level(self) -> Level? {
  (street, start) = try sketch.read(@drawing)
  Level.verified(street, start, try sketch.read_moves(@solution))
}
