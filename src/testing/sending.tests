// Sending a call, and finding what came of it.
//
// `Server.FILE.NAME(…)` makes the call that the page would. A client's `send` sends it and returns
// the result, or fails as it would on the page. `post_call` returns the whole reply.
import calls { ExportCall }
import tasks
import server/scenarios { Checkpoint, TestClient }

// Sends a call that should be refused, and returns what the person is told.
pub fn refusal<T: Owned>(sender: TestClient, call: ExportCall<T>) -> Text {
  _ = sender.send(call) catch error { return error.message }
  "It wasn't refused."
}

pub data Request { sender: TestClient, call: ExportCall<()> }

// Returns whether it was accepted. A refusal has to be a deliberate one.
pub fn Request.send(self) -> Bool {
  status = @sender.post_call(@call).status()
  expect status < 500
  status == 200
}

// Has two people send their calls at once, in each order that the server could take them. Returns
// the two statuses.
pub fn race<A: Owned, B: Owned>(
  first: (TestClient, ExportCall<A>),
  second: (TestClient, ExportCall<B>),
) -> List<Int> {
  replies = simulate(only: [], () => tasks.map_index(2, i => {
    if i == 0 { first.0.post_call(first.1) } else { second.0.post_call(second.1) }
  }))

  replies.map(reply => reply.status())
}

pub fn mail_to(name: Str, since: Checkpoint) -> List<Text> {
  since.outgoing_calls("MAIL {name}@example.com").map(call => Text(call.body.trim())).sorted()
}
