// What has just happened to the game. The drawing, and what's saved, each follow from this.
pub type Change = opened | stepped | ran(from: Int) | redone | went_back

// Whether the player has taken new steps, and not only moved among those that they had.
pub fn Change.takes_steps(self) -> Bool { self is :stepped | :ran(_) }
