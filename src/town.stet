// The street map. Junctions are points on a grid, with y growing downward as it does on the screen.

pub data Junction { x: Int, y: Int }

// A street can be walked either way.
pub data Street { from: Junction, to: Junction }

pub fn Street.touches(self, junction: Junction) -> Bool { @from == junction or @to == junction }

pub fn Street.far_end(self, near: Junction) -> Junction {
  if @from == near { @to } else { @from }
}
