import ./survey { Survey }

fn places_of(request: Str, response: Str) -> List<Place> {
  var client = Survey(:client, :sample(1)), server = Survey(:server, :sample(1))
  client.observe(request)
  server.observe(response)
  client.found().places + server.found().places
}

fn has_cut(plans: [Plan], place: Place, action: Action) -> Bool {
  plans.any(tried => tried.cuts.has(Cut { sender: place.sender, offset: place.offset, action }))
}

test "plans have only the cuts on the menu, at surveyed places" (
  menu: Menu,
  request: Text,
  response: Text,
) {
  places = places_of(request, response)
  plans = make_plans(Menu { ..menu, tries: menu.tries % 20 + 1 }, places)
  if menu.close or menu.stall is not none { expect plans.size == menu.tries % 20 + 1 }
  for tried in plans {
    expect not tried.is_uncut()
    for cut in tried.cuts {
      expect places.any(place => place.sender == cut.sender and place.offset == cut.offset)
      expect match cut.action {
        :pause(ms) => menu.split == ms or menu.stall == ms
        :close => menu.close
      }
    }
  }
}

test "a short exchange is cut in every way at every place" {
  places = places_of("SET né 1234\r\n", "OK 1234\r\n")
  plans = make_plans(Menu { seed: each(1..=10) }, places)
  for place in places {
    expect has_cut(plans, place, :pause(20)) == (place.kind is not :edge)
    expect has_cut(plans, place, :pause(500)) and has_cut(plans, place, :close)
  }
}

test "splits come first, then stalls, then closes" {
  plans = make_plans(Menu {}, places_of("SET x 1234\r\n", "OK\r\n"))
  for at, tried in plans {
    expect tried.cuts.any(cut => cut.action == :pause(500)) == (30 <= at < 60)
    expect tried.cuts.any(cut => cut.action is :close) == (at >= 60)
  }
}

test "a few awkward places in a long text are soon cut" {
  filler = "lorem ipsum ".repeat(500)
  places = places_of("{filler}42{filler}é{filler}\r\n", "")
  plans = make_plans(Menu { seed: each(1..=10) }, places)
  awkward = places.filter(place => place.kind is :number | :line_ending | :character)
  expect awkward.size == 4
  expect awkward.all(place => has_cut(plans[..5], place, :pause(20)))
}

test "a seed repeats its plans, and another gives others" {
  places = places_of("SET x 1234\r\n", "OK\r\n")
  expect make_plans(Menu { seed: 7 }, places) == make_plans(Menu { seed: 7 }, places)
  expect make_plans(Menu { seed: 7 }, places) != make_plans(Menu { seed: 8 }, places)
}

test "silent streams can't be split" {
  expect make_plans(Menu { stall: none, close: false }, places_of("", "x")).is_empty()
}
