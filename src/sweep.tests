// Returns every place in a request and a response that have so many.
fn every_place(client: Size, server: Size) -> List<Place> {
  List.filled_by(client, at => Place { sender: :client, offset: at + 1, kind: :plain })
    + List.filled_by(server, at => Place { sender: :server, offset: at + 1, kind: :plain })
}

fn recipes(sweep: Sweep, places: [Place]) -> List<Text> {
  sweep.make_plans(places).map(tried => tried.recipe())
}

expect recipes(Sweep { batch: 2 }, every_place(3, 2))
  == ["client:1:20ms server:1:20ms", "client:2:20ms server:2:20ms", "client:3:20ms"]

expect recipes(Sweep { action: :close }, every_place(1, 1)) == ["client:1:close", "server:1:close"]

test "the Nth of R plans has the Nth place and every Rth after it" (
  sweep: Sweep,
  client: u8,
  server: u8,
) {
  places = every_place(client, server)
  batch = if sweep.action is :close { 1 } else { sweep.batch }
  plans = sweep.make_plans(places)
  expect (plans.size - 1) * batch < places.size <= plans.size * batch
  for first, tried in plans {
    var expected = List<Cut>()
    for at in first..places.size by plans.size {
      expected.push(Cut {
        sender: places[at].sender,
        offset: places[at].offset,
        action: sweep.action,
      })
    }

    expect tried.cuts == expected and 1 <= expected.size <= batch
  }
}

// The line for one side of a sweep, which has eight places of the client's and none of the
// server's.
fn line_after(side: Side, passed_cuts: Str) -> Text {
  var ledger = Ledger()
  ledger.add(passed_cuts.words().map(word => plan.parse_cut(word) else panic("bad cut {word}")))
  Sweep {}.coverage(side, every_place(8, 0), ledger).line()
}

expect line_after(:client, "") == "covered client 0/8 missed 1 2 3 4 5"
expect line_after(:client, "client:2:20ms client:8:20ms") == "covered client 2/8 missed 1 3 4 5 6"
expect line_after(:server, "client:2:20ms") == "covered server 0/0"

test "only a place's own cut covers it" {
  other = each("server:1:20ms", "client:1:5ms", "client:1:close", "client:9:20ms")
  expect line_after(:client, other) == line_after(:client, "")
}
