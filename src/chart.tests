import ./loading
import ./tokens

test "merged routes keep only what they agree on" {
  var chart = Chart()
  locals: Map<Text, Value> =
    Map.of_pairs([("token", Value.token(0, :whole)), ("closer", :symbol("END"))])
  start = chart.start(locals, loading.only(:under_way))
  (taken, skipped) = chart.fork(start, :ahead(0, tokens.of_kind("A")))
  var longer = taken
  chart.add(edit longer, :consume)

  [merged] = chart.merge([longer, skipped]) else panic("one route is left")
  expect merged.local("token") == :unknown and merged.local("closer") == :symbol("END")
  expect flow.edges_into(chart.nodes)[merged.tail].size == 2
}

test "what a test implies is only confirmed while it's the last operand" {
  var chart = Chart()
  var route = chart.start(Map(), loading.only(:under_way))
  route.push(:unknown, [Membership { table: "SOUNDS", key: :token(0, :whole) }])
  change = each("none", "push", "pop", "both")
  if change is "push" | "both" { route.push(:truthy) }
  if change is "pop" | "both" { _ = route.pop_many(1) }
  route.confirm()
  expect route.memberships.size == Int(change == "none")
}
