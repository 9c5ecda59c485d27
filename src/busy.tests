// A quarter of a second after noon on 6 January 2027.
const now = Moment.from_ms(1_799_236_800_250)

fn wait_of(status: u16, headers: [(Str, Str)]) -> Duration? {
  answer_in(web.Response { status, headers: web.Headers.of(headers) }, now)?.wait
}

test "a wait is in whole seconds, and at least one" {
  (value, wait) = each(
    ("150", 150s),
    ("0", 1s),
    ("1.2", 2s),
    ("172800", 48h),
    ("99999999999999999999999999", forever),
    ("Wed, 06 Jan 2027 13:00:00 GMT", 1h),
    ("Wednesday, 06-Jan-27 12:00:05 GMT", 5s),
    ("Wed Jan  6 12:00:05 2027", 5s),
    ("Wed, 06 Jan 2027 12:00:00 GMT", 1s),
    ("Sun, 06 Nov 1994 08:49:37 GMT", 1s),
    ("Fri, 31 Dec 9999 23:59:59 GMT", forever),
  )
  expect wait_of(each(429, 503), [("Retry-After", value)]) == wait
}

test "a date is measured by the server's clock, if it tells the time" {
  (date, wait) = each(
    ("Wed, 06 Jan 2027 11:00:00 GMT", 70m),
    ("Wed, 06 Jan 2027 12:09:00 GMT", 1m),
    ("Wed, 06 Jan 2027 13:00:00 GMT", 1s),
    ("noon", 10m),
  )
  expect wait_of(503, [("date", date), ("retry-after", "Wed, 06 Jan 2027 12:10:00 GMT")]) == wait
}

test "only a 429 or 503 with a readable Retry-After is a busy answer" {
  expect wait_of(each(429, 503), []) is none
  for value in ["", "soon", "-1", "5 s", "2027-01-06"] {
    expect wait_of(503, [("retry-after", value)]) is none
  }

  for status in 100..600 {
    expect (wait_of(u16(status), [("retry-after", "5")]) is not none) == [429, 503].has(status)
  }
}
