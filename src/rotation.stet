// Chooses which server is asked for a block. One stays in use until it fails, and then it's the
// next one's turn.
must only panic explicitly

import ./remote { max_tries }

// Servers are known by their positions. `failed_tries` counts each one's at the block in hand, and
// `is_fruitless` says of each whether its last failure came before it had brought any good block.
pub type Rotation {
  pub readonly current: Size = 0,
  pub readonly failed_tries: List<Int>,
  is_fruitless: List<Bool>,
}
  claim @current < @failed_tries.size and @is_fruitless.size == @failed_tries.size

pub fn Rotation.new(servers: Size) -> Rotation {
  require servers > 0

  Rotation { failed_tries: List.filled(servers, 0), is_fruitless: List.filled(servers, false) }
}

// Gives every server all of its tries again.
pub fn Rotation.start_block(edit self) { @failed_tries.fill(0) }

pub fn Rotation.is_first_try(self) -> Bool { @failed_tries[@current] == 0 }

// Counts a failed try by the current server, and turns to the next. `had_brought_block` is whether
// the response that failed had given a good block first. Returns false if none has a try left.
pub fn Rotation.move_on(edit self, had_brought_block: Bool) -> Bool {
  require @failed_tries[@current] < max_tries

  @failed_tries[@current] += 1
  @is_fruitless[@current] = not had_brought_block
  @current = next_server(@current, @failed_tries, @is_fruitless) else return false
  true
}

// Returns the next in turn that has a try left at this block, which may be `current` again.
fn next_server(current: Size, tries: [Int], is_fruitless: [Bool]) -> Size? {
  require current < tries.size, is_fruitless.size == tries.size

  // A block is given up only when every server has had its three tries.
  claim (result is none) == every count in tries { count >= 3 }
  claim if result is some(next) { next < tries.size and tries[next] < 3 }

  // A server whose last try brought nothing is passed over while there's any other kind to ask.
  claim if result is some(next) and is_fruitless[next] {
    every at, count in tries { is_fruitless[at] or count >= 3 }
  }

  List
    .filled_by(tries.size, at => Size(at))
    .filter(at => tries[at] < max_tries)
    .min_by(at => (is_fruitless[at], (at - current - 1).floor_mod(tries.size)))
}
