// Sending a call, and finding what came of it.
import calls { ExportCall }
import server/scenarios { Checkpoint, TestClient }

// Sends a call that should be refused, and returns what the person is told.
pub fn refusal<T: Owned>(sender: TestClient, call: ExportCall<T>) -> Text {
  _ = sender.send(call) catch error { return error.message }
  "It wasn't refused."
}

pub data Request { sender: TestClient, call: ExportCall<()> }

// Returns whether it was accepted. A refusal has to be a deliberate one.
pub fn Request.send(self) -> Bool {
  status = @sender.post_call(@call).status()
  expect status < 500
  status == 200
}

pub fn mail_to(name: Str, since: Checkpoint) -> List<Text> {
  since.outgoing_calls("MAIL {name}@example.com").map(call => Text(call.body.trim())).sorted()
}
