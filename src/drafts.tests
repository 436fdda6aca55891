// Uploads that are begun and never finished take room on the disk too.
import server/scenarios { TestClient, close, write }
import ./clients { sign_up, start_draft }
import ./main { with_server }

with scenarios

// Begins to upload the largest document, on a connection that stays open. Returns whether the
// server is waiting for the rest of it.
fn begin_upload(client: TestClient, path: Str, connection: Str) -> Bool {
  headers = client.headers.map(((name, value)) => "{name}: {value}\r\n").join("")
  head =
    "PUT {path}/document HTTP/1.1\r\nhost: 127.0.0.1\r\ncontent-length: {100 << 20}\r\n{headers}"
  reply = write(connection, "{head}\r\n%PDF", 100ms)[0]
  if reply.end is :gave_up { return true }

  expect reply.body.starts_with("HTTP/1.1 503")
  false
}

test "a student can't fill the disk with unfinished uploads to one draft" {
  with_server(() => {
    ann = sign_up("ann")
    path = start_draft(ann)
    for i in 0..30 { expect begin_upload(ann, path, "upload {i}") == (i < 20) }
  })
}
