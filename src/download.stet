// Gets the missing blocks, checks each one against the list, and turns to the next server when one
// is bad.
must only panic explicitly

import sha256
import system { unquoted_line }
import tasks
import ./block_list { Block, BlockList }
import ./busy
import ./remote { Fault }
import ./remote_range
import ./rotation { Rotation }

pub type Servers = List<Url> where it.size > 0

// No server gave the block at this offset.
pub data Unavailable { offset: Size }

// `open` is the current server's response that the next block will come from, if one is under way.
// It stays open only once it has brought a good block.
pub type Download {
  pub readonly client: remote.Client,
  list: read BlockList,
  servers: read Servers,
  rotation: Rotation,
  open: remote_range.Range? = none,
}
  claim @rotation.failed_tries.size == @servers.size

pub fn Download.new(take client: remote.Client, list: BlockList, servers: Servers) -> Download {
  Download { client, list, servers, rotation: Rotation.new(servers.size) }
}

// Returns a block of the range that ends before block `end`. Ask for a range's blocks in order, and
// they'll come from one request. After a fault, the next server is asked for just the rest.
pub fn Download.block(edit self, index: Size, end: Size) -> Block fails Unavailable {
  require index < end <= @list.blocks.size
  claim if succeeds { @list.has_block(index, result) }
  claim before remote_range.open(_, address, from, to, _, _) {
    (old @servers).has(address)
      and from == (old @list).offset_of(index)
      and to == (old @list).offset_of(end)
  }

  // Unless it's interrupted, it gives up only when every server has been asked for this block, or
  // was given up as too busy.
  claim if fails and is_interrupted never returned true {
    every server in @servers { is_asked_or_too_busy(server) }
  }

  // Nothing is asked for until each busy answer so far has been waited for in full, or its server
  // has been given up. Such a server isn't asked again.
  claim before remote_range.open(_, _, _, _, _, _) { has_obeyed_each_busy_answer() }
  claim before remote_range.open(client, address, _, _, _, _) { not client.has_given_up(address) }

  claim @client.waits_if_busy == (old @client).waits_if_busy
  claim if not (old @client).waits_if_busy {
    busy.wait_for never called and remote.Client.has_given_up never returned true
  }

  // By then it has read from each response that it accepted, and none had the block.
  claim if fails {
    after remote_range.open returned _ { remote_range.Range.read called }
  }

  claim if fails { has_read_only_wrong_bytes(@list, index) }

  offset = @list.offset_of(index)
  @rotation.start_block()
  loop {
    invariant has_read_only_wrong_bytes(@list, index)
    invariant @rotation.failed_tries[@rotation.current] < remote.max_tries
    invariant if @open is not none {
      every count in @rotation.failed_tries { count == 0 }
    }

    // A server's first try may have been the rest of a response that was under way.
    invariant every at, server in @servers {
      if @rotation.failed_tries[at] > 1 { is_asked_or_too_busy(server) }
    }

    server = @servers[@rotation.current]
    is_under_way = @open is not none
    if is_under_way or not @client.has_given_up(server) {
      {
        return @try_block(index, end)
      } catch e {
        if is_interrupted() { break }
        fault = match e {
          Fault(fault) => fault
          busy.Answer(answer) => {
            @client.give_up(server, answer)
            remote.too_busy
          }
        }

        Log.line("blockfetch: {server}, at byte {offset}: {unquoted_line(fault.reason)}")
      }
    }

    if not @rotation.move_on(had_brought_block: is_under_way) { break }
  }

  fail Unavailable { offset }
}

pub spec fn is_asked_or_too_busy(server: Url) -> Bool {
  remote_range.open(address: server) called
    or remote.Client.has_given_up(address: server) returned true
}

spec fn has_obeyed_each_busy_answer() -> Bool {
  after remote_range.open(_, server) failed busy.Answer(answer) {
    busy.wait_for(answer) returned true or remote.Client.give_up(_, server, answer) called
  }
}

spec fn has_read_only_wrong_bytes(list: BlockList, index: Int) -> Bool {
  every remote_range.Range.read(_, size) returned bytes {
    size == list.size_of(index) and sha256.sha256_of(bytes) != list.blocks[index].sha256
  }
}

// One try at the current server. It starts afresh, with all of its time, after each busy answer.
fn Download.try_block(edit self, index: Size, end: Size) -> Block fails Fault | busy.Answer {
  require index < end <= @list.blocks.size

  limit = remote.time_allowed(@list.size_of(index))
  busy.wait_out(() => remote.in_time(limit, () => @read_block(index, end)))
}

fn Download.read_block(edit self, index: Size, end: Size) -> Block fails Fault | busy.Answer {
  require index < end <= @list.blocks.size

  var range = @open.take() else @open_range(index, end)
  block = Block.new(range.read(@list.size_of(index)))
  if not @list.has_block(index, block) {
    fail Fault { reason: "it sent a block that's damaged or from another edition" }
  }

  if index + 1 < end { @open = range } else { range.finish() }
  block
}

fn Download.open_range(self, first: Size, end: Size) -> remote_range.Range
    fails Fault | busy.Answer {
  require first < end <= @list.blocks.size

  // A server's first try may come from a cache, but that may be why it failed.
  is_fresh = not @rotation.is_first_try()
  remote_range.open(
    @client,
    @servers[@rotation.current],
    @list.offset_of(first),
    @list.offset_of(end),
    @list.length,
    is_fresh,
  )
}

// This has a name so that claims can refer to it.
fn is_interrupted() -> Bool { tasks.is_canceled() }
