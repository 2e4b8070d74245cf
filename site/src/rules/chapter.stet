// The nights that the player can choose from, in order.
import ./farms
import ./night { Night }
import ./uncharted

pub table Chapter | title: Str            | advice: Str {
  wide_lane       | "The Wide Lane"       | "Swing wide on the bends. The calves won't."
  melon_row       | "Melon Row"           | "Keep to the far side of a melon, or rumble your way past it."
  hairpins        | "The Hairpins"        | "Start rumbling before the turn. Bunching up takes a moment."
  two_ways        | "Two Ways Round"      | "The north lane is narrow. The south one is long, and smells of melons."
  village         | "Through the Village" | "All seven are with you, and the last one cuts off the most."
  uncharted       | "Uncharted Farms"     | "Some lanes are wired shut. Look at the small map before you go."
}

// Only the uncharted farms depend on the seed.
pub fn Chapter.night(self, seed: Int) -> Night {
  match self {
    :wide_lane => farms.wide_lane()
    :melon_row => farms.melon_row()
    :hairpins => farms.hairpins()
    :two_ways => farms.two_ways()
    :village => farms.village()
    :uncharted => uncharted.night(seed)
  }
}

// There are always more uncharted farms.
pub fn Chapter.next(self) -> Chapter { Chapter.all.get(Int(self) + 1) else :uncharted }

expect Chapter.wide_lane.next() == :melon_row and Chapter.uncharted.next() == :uncharted
