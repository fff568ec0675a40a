// The facts about a street that never change. A street is one block of a road.

// This is a street's position in the town's list, which is the same in both towns.
pub type StreetId = Int

// A street's length times its number of lanes, which is what its work is priced by.
pub type LaneFeet = Int where 1 <= it <= 52_800

pub const feet_per_mile = 5280

// `wear` is the life that traffic takes each year, before the town has grown.
pub table Class | label: Str       | lanes: Int | wear: Int {
  local         | "Side street"    | 2          | 20
  collector     | "Through street" | 2          | 25
  arterial      | "Main road"      | 3          | 30
}

pub data Layout { road: Text, class: Class, lane_feet: LaneFeet }
