// The family, in the order that they walk. A small herd is the first few of them.
// An elephant's `rank` is where it comes in the line, from 0. A `place` is a spot on the ground.

// Each touches whatever is within its radius. A calf's `cheek` is how far ahead of the one in front
// it aims, which is how badly it cuts a corner.
pub table Member | called: Str | part: Str | is_calf: Bool | radius: F64 | cheek: F64
    | color: Literal {
  zuri  | "Zuri"  | "matriarch"   | false | 25.0 | 0.0  | "#4a3b32"
  tumbo | "Tumbo" | "greedy calf" | true  | 15.0 | 26.0 | "#1f78a8"
  neema | "Neema" | "aunt"        | false | 22.0 | 0.0  | "#7a6a3a"
  pili  | "Pili"  | "hasty calf"  | true  | 14.0 | 44.0 | "#b5448a"
  imara | "Imara" | "big sister"  | false | 20.0 | 0.0  | "#5d6f86"
  kito  | "Kito"  | "calf"        | true  | 14.0 | 30.0 | "#23896b"
  dogo  | "Dogo"  | "baby"        | true  | 12.0 | 30.0 | "#7b52c4"
}

// How far apart two of them are when one's trunk is at the other's tail.
pub fn Member.close_behind(self, other: Member) -> F64 { (@radius + other.radius) * 1.5 }
