// The facts about a street that never change. A street is one block of a road.

// This is a street's position in the town's list, which is the same in both towns.
pub type StreetId = Int

// A street's length times its number of lanes, which is what its work is priced by.
pub type LaneFeet = Int where 1 <= it <= 52_800

pub const feet_per_mile = 5280

// `wear` is the life that traffic takes each year, before the town has grown. `weight` is how many
// times as much traffic a lane carries as a side street's does.
pub table Class | label: Str       | lanes: Int | wear: Int | weight: Int {
  local         | "Side street"    | 2          | 20        | 1
  collector     | "Through street" | 2          | 25        | 3
  arterial      | "Main road"      | 3          | 30        | 6
}

// The standard that the weights are held to. Only claims use it.
pub spec fn listed_weight(class: Class) -> Int {
  vehicles_a_day = match class {
    :local => 200
    :collector => 600
    :arterial => 1200
  }

  vehicles_a_day / 200
}

pub data Layout { road: Text, class: Class, lane_feet: LaneFeet }
