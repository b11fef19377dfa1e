import ./survey { Survey }

fn spots_of(request: Str, response: Str) -> List<Spot> {
  var client = Survey(:client, :sample(1)), server = Survey(:server, :sample(1))
  client.observe(request)
  server.observe(response)
  client.found().spots + server.found().spots
}

fn has_cut(plans: [Plan], spot: Spot, action: Action) -> Bool {
  plans.any(tried => tried.cuts.has(Cut { sender: spot.sender, offset: spot.offset, action }))
}

test "plans have only the cuts on the menu, at surveyed spots" (
  menu: Menu,
  request: Text,
  response: Text,
) {
  spots = spots_of(request, response)
  plans = make_plans(Menu { ..menu, tries: menu.tries % 20 + 1 }, spots)
  if menu.close or menu.stall is not none { expect plans.size == menu.tries % 20 + 1 }
  for tried in plans {
    expect not tried.is_uncut()
    for cut in tried.cuts {
      expect spots.any(spot => spot.sender == cut.sender and spot.offset == cut.offset)
      expect match cut.action {
        :pause(ms) => menu.split == ms or menu.stall == ms
        :close => menu.close
      }
    }
  }
}

test "a short exchange is cut in every way at every spot" {
  spots = spots_of("SET né 1234\r\n", "OK 1234\r\n")
  plans = make_plans(Menu { seed: each(1..=10) }, spots)
  for spot in spots {
    expect has_cut(plans, spot, :pause(20)) == (spot.kind is not :edge)
    expect has_cut(plans, spot, :pause(500)) and has_cut(plans, spot, :close)
  }
}

test "splits come first, then stalls, then closes" {
  plans = make_plans(Menu {}, spots_of("SET x 1234\r\n", "OK\r\n"))
  for at, tried in plans {
    expect tried.cuts.any(cut => cut.action == :pause(500)) == (30 <= at < 60)
    expect tried.cuts.any(cut => cut.action is :close) == (at >= 60)
  }
}

test "a few awkward spots in a long text are soon cut" {
  filler = "lorem ipsum ".repeat(500)
  spots = spots_of("{filler}42{filler}é{filler}\r\n", "")
  plans = make_plans(Menu { seed: each(1..=10) }, spots)
  awkward = spots.filter(spot => spot.kind is :number | :line_ending | :character)
  expect awkward.size == 4
  expect awkward.all(spot => has_cut(plans[..5], spot, :pause(20)))
}

test "a seed repeats its plans, and another gives others" {
  spots = spots_of("SET x 1234\r\n", "OK\r\n")
  expect make_plans(Menu { seed: 7 }, spots) == make_plans(Menu { seed: 7 }, spots)
  expect make_plans(Menu { seed: 7 }, spots) != make_plans(Menu { seed: 8 }, spots)
}

test "silent streams can't be split" {
  expect make_plans(Menu { stall: none, close: false }, spots_of("", "x")).is_empty()
}
