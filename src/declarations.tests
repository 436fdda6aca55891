// The standard declarations, and what they do to a check.
import server/scenarios
import ./clients { declare, log_in }
import ./main { with_server }

with scenarios

test "a declaration may have 10,000 bytes" {
  with_server(() => {
    head = log_in("head")
    expect declare(head, "x".repeat(10_000)).status() == 201
    expect declare(head, "x".repeat(10_001)).status() == 400
  })
}
