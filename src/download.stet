// Gets the missing blocks, checks each one against the list, and turns to the next server when one
// is bad.
import system { unquoted_line }
import tasks
import ./block_list { Block, BlockList }
import ./remote { Fault }

pub type Servers = List<Url> where it.size > 0

// No server gave the block at this offset.
pub data Unavailable { offset: Size }

// `current` is the server that's asked first, which is the one that last gave a good block. `open`
// is its response that the next block will come from, if one is under way.
pub type Download {
  client: read remote.Client,
  list: read BlockList,
  servers: read Servers,
  current: Size = 0,
  open: remote.Range? = none,
}

pub fn Download.new(client: remote.Client, list: BlockList, servers: Servers) -> Download {
  Download { client, list, servers }
}

// Returns a block of the range that ends before block `end`. Ask for a range's blocks in order, and
// they'll come from one request. After a fault, the next server is asked for just the rest.
pub fn Download.block(edit self, index: Size, end: Size) -> Block fails Unavailable {
  require index < end <= @list.blocks.size

  offset = @list.offset_of(index)
  for _ in 0..remote.max_tries * @servers.size {
    return @try_block(index, end) catch fault {
      if tasks.is_canceled() { break }
      Log.line("blockfetch: {@servers[@current]}, at byte {offset}: {unquoted_line(fault.reason)}")
      @current = (@current + 1) % @servers.size
      continue
    }
  }

  fail Unavailable { offset }
}

fn Download.try_block(edit self, index: Size, end: Size) -> Block fails Fault {
  var range = @open.take() else @open_range(index, end)
  block = Block.new(range.read(@list.size_of(index)))
  if not @list.has_block(index, block) {
    fail Fault { reason: "it sent a block that's damaged or from another edition" }
  }

  if index + 1 < end { @open = range } else { range.finish() }
  block
}

fn Download.open_range(self, first: Size, end: Size) -> remote.Range fails Fault {
  @client.open_range(@servers[@current], @list.offset_of(first), @list.offset_of(end), @list.length)
}
