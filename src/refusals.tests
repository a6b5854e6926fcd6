// The refusals that the tests of several files expect.
import calls { ExportCall }
import server/scenarios { TestClient }

pub const name_is_taken = "Someone already has this name. Add an initial or a surname."
pub const part_name_is_taken = "Another part already has this name."

pub fn already_invited(name: Str) -> Text {
  "{name} is already invited at this address. Use another, or withdraw that invitation."
}

// The only refusal that's allowed is one that gives its reason, so a broken rule fails the test. If
// `reason` is passed, it has to be that one.
pub fn is_accepted<T: Owned>(client: TestClient, call: ExportCall<T>, reason: Str? = none) -> Bool {
  _ = client.send(call) catch refusal {
    expect refusal.kind is :invalid
    if reason is some(expected) { expect refusal.message == expected }
    return false
  }

  true
}
