// How a nudge travels along a fence.
import ./fence { Wire }

pub type Strength = Int where 0 <= it <= 100

pub const loss_at_a_post = 15

pub fn past_a_post(strength: Strength) -> Strength {
  claim strength == 0 or result < strength

  max(strength - loss_at_a_post, 0)
}

// How strongly each wire feels a nudge to the one at `touched`.
pub fn spread(wires: [Wire], touched: Size, strength: Strength) -> List<Strength> {
  require touched < wires.size
  claim result.size == wires.size and result[touched] == strength

  // Any other wire that feels it got it across a post from a wire that feels it more.
  claim every i in 0..wires.size {
    i == touched or result[i] == 0 or any j in 0..wires.size {
      wires[j].shares_a_post_with(wires[i]) and result[i] == result[j] - loss_at_a_post
    }
  }

  // It does cross every post that it reaches, and loses no more than that on the way.
  claim every j in 0..wires.size { has_passed_on(wires, result, j) }

  var felt = List<Strength>.filled(wires.size, 0)
  felt[touched] = strength
  var front = strength

  // Each round takes the nudge past one more post, from the wires that feel it at `front`.
  while front > loss_at_a_post {
    for source in 0..wires.size {
      invariant every j in 0..wires.size {
        felt[j] == 0 or felt[j] >= front or felt[j] == front - loss_at_a_post
      }

      invariant every j in 0..wires.size {
        if felt[j] > front or (felt[j] == front and j < source) { has_passed_on(wires, felt, j) }
      }

      if felt[source] == front { pass_on(wires, source, edit felt) }
    }

    front = past_a_post(front)
  }

  felt
}

spec fn has_passed_on(wires: [Wire], felt: [Strength], source: Int) -> Bool {
  every i in 0..wires.size {
    if wires[source].shares_a_post_with(wires[i]) { felt[i] >= felt[source] - loss_at_a_post }
  }
}

fn pass_on(wires: [Wire], source: Size, edit felt: List<Strength>) {
  weaker = past_a_post(felt[source])
  for index, wire in wires {
    if felt[index] == 0 and wires[source].shares_a_post_with(wire) { felt[index] = weaker }
  }
}

// Take any set of wires that no other wire is joined to, such as one farm's. A nudge elsewhere
// never gets into it, however close the two fences stand.
pub proof fn stays_out(
  wires: [Wire],
  touched: Size,
  strength: Strength,
  farm: Set<Int>,
  wire: Size,
) {
  require touched < wires.size and wire < wires.size
  require farm.has(wire) and not farm.has(touched)
  require stands_apart(wires, farm)

  claim spread(wires, touched, strength)[wire] == 0
}

pub spec fn stands_apart(wires: [Wire], farm: Set<Int>) -> Bool {
  every i in 0..wires.size {
    every j in 0..wires.size {
      if wires[j].shares_a_post_with(wires[i]) { farm.has(i) == farm.has(j) }
    }
  }
}
