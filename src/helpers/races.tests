// Calls that arrive at once.
import tasks
import server/scenarios { Reply, wait }

// How late a caller starts, in milliseconds. A save takes a few, so most of these overlap.
pub type Lag = Int where 0 <= it <= 6

// Has each caller `send` at about the same time, and returns their replies. A scene is too long for
// `simulate` to try many orders of it, so a race takes its lags as generated parameters. It's then
// run hundreds of times, each in another order.
pub fn race(lags: [Lag], send: concurrent fn(Int) -> Reply) -> List<Reply> {
  simulate(only: [], () => tasks.map_index(lags.size, i => {
    if lags[i] > 0 { wait(1ms * lags[i]) }
    send(i)
  }))
}

// Returns the one caller who succeeded. The rest have to be refused, and not fail on a broken rule.
pub fn only_winner(replies: [Reply]) -> Int {
  statuses = replies.map(reply => reply.status())
  expect statuses.sorted() == [200] + List.filled(replies.size - 1, 400)
  statuses.find(200) else panic("one of them succeeded")
}
