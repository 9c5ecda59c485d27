// Asks the publisher how long its file is, which shows whether the list is out of date.
must only panic explicitly

import web
import ./addresses { is_spelled_alike }
import ./remote { max_redirects, no_cache, timeout }

// Asks once. The result is none unless the publisher itself has just stated a length.
pub fn ask(publisher: Url, mirrors: [Url]) -> Int? {
  claim web.send_listed.calls.size == 1
  claim before web.send_listed(allowed, address, request) {
    allowed == [publisher.origin()]
      and address == web.full_url(publisher)
      and request.method == "HEAD"
      and request.headers == [no_cache]
  }

  head = web.Request { method: "HEAD", headers: [no_cache], timeout, max_redirects }
  outcome = web.send_listed([publisher.origin()], web.full_url(publisher), head) catch _ {
    return none
  }

  :response(response) = outcome else return none

  // A redirect can't leave the publisher's server, but a mirror may be on that server too.
  is_from_mirror =
    response.url != publisher[..] and mirrors.any(mirror => is_spelled_alike(mirror, response.url))
  is_from_cache = (response.header("age") else "0") != "0"
  is_encoded =
    not (response.header("content-encoding") else "identity").equals_no_case_ascii("identity")
  if response.status != 200 or is_from_mirror or is_from_cache or is_encoded { return none }
  response.content_length()
}
