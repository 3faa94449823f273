// The sets that both searches work with. A street is known by its position in the town's list, and
// a junction by its position among the corners. A set of either is a u64, with a bit for each.
import ./town { Junction, Street, junctions }

pub const max_streets = 64

// The set that has just that street or junction.
pub fn only(member: Size) -> u64 { u64(1) << member }

pub fn has(set: u64, member: Size) -> Bool { (set & only(member)) != 0 }

// A junction, and the set of streets that end there.
pub data Corner { junction: Junction, streets: u64 }

// Returns a corner for each junction, in the order of `junctions`.
pub fn corners_of(streets: [Street]) -> List<Corner> {
  junctions(streets).map(junction => corner_at(junction, streets))
}

fn corner_at(junction: Junction, streets: [Street]) -> Corner {
  var touching = u64(0)
  for index, street in streets {
    if street.touches(junction) { touching |= only(index) }
  }

  Corner { junction, streets: touching }
}
