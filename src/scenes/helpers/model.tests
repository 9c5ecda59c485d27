// What an update should ask for and report, worked out slowly from the rules in README.md and
// NOTES.md. It shares no code with the program.
import ./fake_servers { Manner }

// The bytes from `start` up to `end`.
pub data Span { start: Int, end: Int }

// Returns the ranges to download, with those that are close joined.
pub fn missing_ranges(
  old_bytes: [u8],
  kept: [u8],
  new_bytes: [u8],
  block_size: Int,
  join_gap: Int,
) -> List<Span> {
  var ranges = List<Span>()
  for start in 0..new_bytes.size by block_size {
    if is_reusable(old_bytes, new_bytes, start, block_size) { continue }
    if is_reusable(kept, new_bytes, start, block_size) { continue }
    end = min(start + block_size, new_bytes.size)
    if ranges.last() is some(last) and start - last.end <= join_gap {
      ranges[ranges.size - 1].end = end
    } else {
      ranges.push(Span { start, end })
    }
  }

  ranges
}

// Returns how many bytes are neither downloaded nor in the old file.
pub fn kept_bytes_used(old_bytes: [u8], ranges: [Span], new_bytes: [u8], block_size: Int) -> Int {
  var used = 0
  for start in 0..new_bytes.size by block_size {
    if ranges.any(range => range.start <= start < range.end) { continue }
    if is_reusable(old_bytes, new_bytes, start, block_size) { continue }
    used += min(block_size, new_bytes.size - start)
  }

  used
}

fn is_reusable(old_bytes: [u8], new_bytes: [u8], start: Int, block_size: Int) -> Bool {
  block = new_bytes[start..].first_items(block_size)
  if block.size == block_size { return old_bytes.contains(block) }
  if old_bytes.ends_with(block) or old_bytes.slice(start, start + block.size) == block {
    return true
  }

  start > 0
    and old_bytes.find_bytes(new_bytes[start - block_size..start]) is some(before)
    and old_bytes[before + block_size..].starts_with(block)
}

// `file` is none if the server answers with 404. `cached` is what a cache in front of it holds.
pub data Server { name: Text, file: List<u8>?, cached: List<u8>?, manner: Manner }

// Returns where the good blocks end, in the server's response to a request for this range.
fn Server.good_up_to(
  self,
  range: Span,
  is_first_try: Bool,
  new_bytes: [u8],
  block_size: Int,
) -> Int {
  reached = if is_first_try and @cached is not none { @cached } else { @file }
  file = reached else return range.start
  if file.size != new_bytes.size { return range.start }

  sent_end = match @manner {
    :honest => range.end
    :ends_early => range.start + 6
    :ignores_ranges | :wrong_range => if range.start == 0 { range.end } else { range.start }
    :no_content_range => range.start
  }

  for start in range.start..range.end by block_size {
    end = min(start + block_size, range.end)
    if end > sent_end or file[start..end] != new_bytes[start..end] { return start }
  }

  range.end
}

// `stuck_at` is the offset of the block that the update gives up on, if it does. `waits` has the
// seconds of each wait for a busy server.
pub data Outcome {
  requests: List<Text> = [],
  faults: Int = 0,
  waits: List<Int> = [],
  stuck_at: Int? = none,
}

// `busy_turns` has the Retry-After that each request gets, if any. `requests` leaves those out.
pub fn download(
  ranges: [Span],
  servers: [Server],
  new_bytes: [u8],
  block_size: Int,
  busy_turns: [u16?],
) -> Outcome {
  var outcome = Outcome {}, turns = busy_turns.reversed(), given_up = Set<Text>()

  // The first is asked next, and each fault sends it to the back.
  var queue = copy servers, fruitless = Set<Text>()
  for range in ranges {
    var start = range.start, tried = List<Text>()
    while start < range.end {
      if tried.size == 3 * servers.size { return Outcome { ..outcome, stuck_at: start } }

      server = copy queue[0]
      is_spent = tried.count(name => name == server.name) == 3
      if is_spent or fruitless.has(server.name) and fruitless.size < servers.size {
        queue.push(queue.remove(0))
        continue
      }

      var waited = 0
      while not given_up.has(server.name) and turns.pop() is some(some(asked)) {
        seconds = max(Int(asked), 1)

        // After the first wait, the requests have taken a moment too.
        if waited + seconds + Int(waited > 0) > 6 * 3600 {
          given_up.add(server.name)
          outcome.faults += 1
        } else {
          waited += seconds
          outcome.waits.push(seconds)
        }
      }

      if given_up.has(server.name) {
        tried.push(server.name)
        fruitless.add(server.name)
        queue.push(queue.remove(0))
        continue
      }

      outcome.requests.push("{server.name} {start}-{range.end - 1}")
      reached = server.good_up_to(
        Span { ..range, start },
        not tried.has(server.name),
        new_bytes,
        block_size,
      )
      if reached > start {
        tried.clear()
        _ = fruitless.swap_remove(server.name)
      } else {
        fruitless.add(server.name)
      }

      // A response that stops at a block has been a try at it.
      tried.push(server.name)
      start = reached
      if start < range.end {
        outcome.faults += 1
        queue.push(queue.remove(0))
      }
    }
  }

  outcome
}

// Returns what has been downloaded by the time that an update gets to this offset.
pub fn bytes_before(offset: Int, ranges: [Span], new_bytes: [u8]) -> List<u8> {
  ranges.flat_map(range => copy new_bytes[min(range.start, offset)..min(range.end, offset)])
}
