// A tick has to be taken before any swipe that came over 2 seconds after it, or not at all. The
// server doesn't say when a request arrived, so this bounds each wait that one can have.
// - No request waits for a slot, because main.stet allows no queue.
// - One may lie unread while its core is held up, as when the store rewrites its files on a slow
//   disk. So each core keeps noting a time by which it had read everything.
// - One may be pipelined behind a slow call. So a slow call's connection is closed.
// - Its change may wait, or be run again after another has failed. So the change checks the time.
import error
import tasks
import server/http { Order, Request, Response }

const longest_wait = 2s

// How long a running core may need to get to a request that has arrived.
const time_to_read = 1s

// The mark moves in this many steps for each `time_to_read`, and stays as many behind.
const steps_behind = 10

// The mark is always `time_to_read` behind, so it's early enough for a request that was pipelined
// behind a call of up to that length. A longer call is slow.
const longest_quick_call = time_to_read

// Whatever this core is reading now arrived after `time`. Each core has its own.
pub shared type ReadMark { time: MonotonicTime }

pub shared port Reading = ReadMark { arrived_after, advance }

pub fn ReadMark.new() -> ReadMark { ReadMark { time: Clock.monotonic() } }

pub fn ReadMark.arrived_after(self) -> MonotonicTime { @time }

pub fn ReadMark.advance(edit self, time: MonotonicTime) { @time = time }

// The mark lags by a count of steps, and not by the clock, so it only passes a hold-up once the
// core has had the time and the turns to read what came in meanwhile.
pub fn follow_reading() {
  var steps = Deque<MonotonicTime>()
  while tasks.sleep(time_to_read / steps_behind) is :woke {
    steps.push_back(Clock.monotonic())
    if steps.size > steps_behind and steps.pop_front() is some(oldest) { Reading.advance(oldest) }
  }
}

pub fn check_in_turn(arrived_after: MonotonicTime, now: MonotonicTime) {
  claim succeeds == (now - arrived_after <= 2s)

  if now - arrived_after > longest_wait {
    fail error.with_client_message(
      error.unavailable(code: "out_of_turn"),
      "That was held up, and changed nothing. Send it again if they're still with you.",
    )
  }
}

// Only `answer` knows how long a call took, but a failure becomes a response later, in
// `coded_errors`, which is given just the request and the error. So the error carries the news, in
// its log tag since a client never sees that.
const slow_tag: Literal = "slow"

// The server's usual order. Closing a connection drops any requests that are still unread on it.
pub data CloseIfSlow {}

pub CloseIfSlow is Order<Text> {
  fn answer(self, edit arrived: http.Arrived<Text>, steps: http.OrderSteps<Text>) -> Response {
    began = Clock.monotonic()
    response = http.UsualOrder {}.answer(edit arrived, steps) catch e {
      fail if is_slow(began) { error.with_log_tag(e, slow_tag) } else { e }
    }

    close_if(is_slow(began), response)
  }
}

// The library's usual response to a failure, which also closes the connection after a slow call.
pub fn coded_errors(request: Request, failure: error.Error) -> Response {
  close_if(failure.log_tag() == slow_tag, http.coded_errors(request, failure))
}

fn is_slow(began: MonotonicTime) -> Bool { Clock.monotonic() - began > longest_quick_call }

fn close_if(was_slow: Bool, take response: Response) -> Response {
  if was_slow { response.header("connection", "close") } else { response }
}
