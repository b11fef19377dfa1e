test "a recipe reads back as the plan that it came from" (plan: Plan) {
  if plan.is_uncut() {
    expect plan.recipe() == "uncut"
    return
  }

  expect plan.recipe().words().map(word => parse_cut(word) else panic("unreadable")) == plan.cuts
}

test "a cut is a sender, an offset and an action" {
  expect parse_cut("client:12:20ms") == Cut { sender: :client, offset: 12, action: :pause(20) }
  expect parse_cut("server:0:close") == Cut { sender: :server, offset: 0, action: :close }
}

test "anything else isn't a cut" {
  word = each(
    "",
    "uncut",
    "client:1",
    "client:1:close:2",
    "proxy:1:close",
    "client::close",
    "client:-1:close",
    "client:99999999999999999999:close",
    "client:1:20",
    "client:1:0ms",
    "client:1:600001ms",
  )
  expect parse_cut(word) is none
}

test "a direction's cuts are in stream order, and ties keep the recipe's" {
  words = "client:9:1ms server:1:close client:2:5ms client:2:close".words()
  plan = Plan { cuts: words.filter_map(word => parse_cut(word)) }
  expect Plan { cuts: plan.cuts_for(:client) }.recipe()
    == "client:2:5ms client:2:close client:9:1ms"
  expect plan.total_pause() == 6ms
}
