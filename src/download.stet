// Gets the missing blocks, and checks each one against the list.
import ./block_list { Block, BlockList }
import ./remote { Fault }

pub data Unavailable { offset: Size, fault: Fault }

// `open` is the response that the next block will come from, if one is under way.
pub type Download {
  client: read remote.Client,
  list: read BlockList,
  server: Url,
  open: remote.Range? = none,
}

pub fn Download.new(client: remote.Client, list: BlockList, server: Url) -> Download {
  Download { client, list, server }
}

// Returns a block of the range that ends before block `end`. Ask for a range's blocks in order, and
// they'll come from one request.
pub fn Download.block(edit self, index: Size, end: Size) -> Block fails Unavailable {
  require index < end <= @list.blocks.size

  @try_block(index, end) catch fault { fail Unavailable { offset: @list.offset_of(index), fault } }
}

fn Download.try_block(edit self, index: Size, end: Size) -> Block fails Fault {
  var range = @open.take()
    else @client.open_range(@server, @list.offset_of(index), @list.offset_of(end), @list.length)
  block = Block.new(range.read(@list.size_of(index)))
  if not @list.has_block(index, block) {
    fail Fault { reason: "it sent a block that's damaged or from another edition" }
  }

  if index + 1 < end { @open = range } else { range.finish() }
  block
}
