// Fetches the publisher's block list.
must only panic explicitly

import backoff
import web
import ./addresses { is_list_of, list_beside }
import ./block_list { BlockList }
import ./busy
import ./remote { Client, Fault, fault_of, in_time, no_cache, time_allowed, timeout }

// Nothing checks the list, so it can't come from a mirror, which may have an older one.
pub fn fetch(address: Url, publisher: Url, mirrors: [Url], waits_if_busy: Bool) -> BlockList
    fails Fault {
  // A request and its redirects can reach only the publisher's servers.
  claim before web.send_listed(allowed, asked) {
    asked == web.full_url(address)
      and every origin in allowed { origin == address.origin() or origin == publisher.origin() }
  }

  // Nothing is sent until each busy answer so far has been waited for in full.
  claim before Client.open(_, _, _) { has_waited_for_each_answer() }
  claim if not waits_if_busy { busy.wait_for never called }

  own_lists = [Text(address[..]), list_beside(publisher)]
  barred = mirrors.filter(mirror => not own_lists.any(own => is_list_of(mirror, own)))
  client = Client.new([address, publisher], waits_if_busy, barred)

  var retries = backoff.Backoff.new(max_attempts: remote.max_tries)
  loop {
    return busy.wait_out(() => try_once(client, address)) catch e {
      match e {
        busy.Answer(_) => fail remote.too_busy
        Fault(fault) => if not fault.is_final and retries.wait() { continue } else { fail fault }
      }
    }
  }
}

spec fn has_waited_for_each_answer() -> Bool {
  after Client.open failed busy.Answer(answer) { busy.wait_for(answer) returned true }
}

fn try_once(client: Client, address: Url) -> BlockList fails Fault | busy.Answer {
  request = web.Request {
    headers: [no_cache],
    timeout,
    max_body: block_list.max_text_size,
    decompress: true,
    allow_close_delimited: true,  // A list that's cut short doesn't decode.
  }

  // The list's size isn't known yet, so the time allowed grows as it comes.
  began = Clock.monotonic()
  var call = in_time(time_allowed(0), () => client.open(address, request)), received: Size = 0
  block_list.decode(() => {
    left = time_allowed(received) - (Clock.monotonic() - began)
    piece = try in_time(left, () => next_piece(edit call))
    received = Size.of(received + piece.size) else panic("max_body limits the list")
    piece
  }) catch block_list.InvalidList(e) {
    fail Fault { reason: "{e}" }
  }
}

fn next_piece(edit call: web.Call) -> List<u8>? fails Fault {
  var piece = List<u8>()
  has_more = call.next(edit piece) catch e { fail fault_of(e) }
  if has_more { piece } else { none }
}
