// The nights that the player can choose from, in order.
import ./farms
import ./night { Night }

pub table Chapter | title: Str            | advice: Str {
  wide_lane       | "The Wide Lane"       | "Swing wide on the bends. The calves won't."
  melon_row       | "Melon Row"           | "Keep to the far side of a melon, or rumble your way past it."
  hairpins        | "The Hairpins"        | "Start rumbling before the turn. Bunching up takes a moment."
  two_ways        | "Two Ways Round"      | "The north lane is narrow. The south one is long, and smells of melons."
  village         | "Through the Village" | "All seven are with you, and the last one cuts off the most."
}

pub fn Chapter.night(self) -> Night {
  match self {
    :wide_lane => farms.wide_lane()
    :melon_row => farms.melon_row()
    :hairpins => farms.hairpins()
    :two_ways => farms.two_ways()
    :village => farms.village()
  }
}

pub fn Chapter.next(self) -> Chapter? { Chapter.all.get(Int(self) + 1) }

expect Chapter.wide_lane.next() == :melon_row and Chapter.village.next() is none
