import fake_net

with fake_net.Network = fake_net.new_fake_network(fake_net.Faults {}), Net = fake_net.FakeNet {}

// Returns both ends of a new connection.
fn socket_pair(port: net.Port) -> (net.Conn, net.Conn) {
  :ok(listening) = Net.listen("127.0.0.1", port) else panic("the port is free")
  :ok(near) = Net.connect("127.0.0.1", port) else panic("it's listening")
  :ok(far) = Net.accept(listening) else panic("a caller is waiting")
  (near, far)
}

// Carries a stream of three bytes, and returns each cut that was made, with the second when it was.
fn cuts_made(recipe: Str) -> List<Text> {
  (sender, inlet) = socket_pair(8091)
  (outlet, _receiver) = socket_pair(8092)
  expect Net.write(sender, "abc") is :sent
  Net.shutdown(sender)

  cuts = recipe.words().map(word => plan.parse_cut(word) else panic("bad cut {word}"))
  var connection = listener.wrap_outgoing(inlet.id(), forever), survey: Survey? = none
  start = Clock.monotonic()
  carry(edit connection, outlet.id(), cuts, edit survey)
    .map(made => "{made.cut.recipe()} at {(made.time - start).seconds()}")
}

test "a pause is made at its end, and only if a byte follows" {
  expect cuts_made("client:1:2000ms client:2:3000ms client:3:1000ms client:4:1000ms")
    == ["client:1:2000ms at 2", "client:2:3000ms at 5"]
}

test "a close is made if the stream reaches it" {
  (offset, made) = each((2, true), (3, true), (4, false))
  expect cuts_made("client:{offset}:close").has("client:{offset}:close at 0") == made
}
