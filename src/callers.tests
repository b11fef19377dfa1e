// Scenes about which of the callers that dial in get a run.
import net
import server/scenarios { wait }
import ./harness { Heard, dial, listen_to, open_hunt, put, with_relay }

test "a server that greeted and closed gives way to a new one, and one that stayed doesn't"
    with scenarios {
  has_closed = each(true, false)
  with_relay(() => {
    (_control, key) = open_hunt("hunt")
    first = dial("server {key}\n220 old\r")
    if has_closed { Net.close(first) }
    wait(200ms)
    second = dial("server {key}\n220 new\r")
    wait(200ms)
    client = dial("client {key}")
    expect listen_to(client).text == if has_closed { "go\n220 new\r\n" } else { "go\n220 old\r\n" }
    expect listen_to(second).text
      == if has_closed { "go\n" } else { "error a server is already waiting\n" }
  })
}

test "a client that sent its line and half-closed keeps its place" with scenarios {
  with_relay(() => {
    (_control, key) = open_hunt("hunt")
    client = dial("client {key}\nGET 1234\r")
    Net.shutdown(client)
    wait(300ms)
    server = dial("server {key}")
    expect listen_to(server) == Heard { text: "go\nGET 1234\r\n", end: :closed }
    put(server, "OK\r\n")
    expect listen_to(client).text == "go\nOK\r\n"
  })
}
