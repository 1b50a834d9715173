import ./details { Topic, fact }
import ./fixtures { beacon, beacon_cover, boxcar, cover_request, jalopy, small_library }

test "the right record at once wins the most listeners" {
  var call = Call(cover_request())
  call.play(beacon_cover)
  expect call.status == :delighted and call.listeners() == 1000
}

test "hearing every detail and then playing the right record still wins listeners" {
  var call = Call(cover_request())
  expect call.notes().count(note => note is none) == 3
  for slot in 0..detail_count { call.ask(slot) }

  expect call.notes().filter_map(note => note) == call.request.details
  call.play(beacon_cover)
  expect call.status == :delighted and call.listeners() == 400
}

test "a question reveals its own detail and no other" {
  var call = Call(cover_request())
  call.ask(4)
  expect call.notes().map(note => note is not none) == [true, true, true, false, true, false]
}

test "the same question or wrong record is paid for once" {
  var call = Call(cover_request())
  for _ in 0..2 {
    call.ask(5)
    call.play(beacon)
  }

  expect call.goodwill == 2 and call.status == :waiting
}

test "a caller hangs up when goodwill runs out, and then it's too late" {
  var call = Call(cover_request())
  for id in [beacon, boxcar, jalopy, beacon_cover] { call.play(id) }

  expect call.status == :hung_up and call.goodwill == 0 and call.listeners() == -100
}

test "a question can use up the last of the goodwill" {
  var call = Call(cover_request())
  for id in [beacon, boxcar] { call.play(id) }

  call.ask(3)
  expect call.status == :hung_up
}

// A call whose three questions are on these topics.
fn call_about(topics: [Topic]) -> Call {
  request = cover_request()
  recording = small_library().recordings[request.answer]
  unheard = topics.map(topic => fact(recording, topic))
  Call(Request { ..request, details: request.details[..opening_count] + unheard })
}

test "the year, the act and the singer cost two hearts, and any other question one" {
  topic = each(Topic.all)
  price = if topic is :year | :artist | :singer { 2 } else { 1 }
  var call = call_about([topic, :pace, :sound])
  expect call.price(3) == price
  call.ask(3)
  expect call.goodwill == 5 - price and call.price(3) == 0
}

test "a year that's given in the opening costs nothing" {
  var call = Call(cover_request())
  expect call.request.details[2] is :year(_) and call.price(2) == 0
  call.ask(2)
  expect call.goodwill == 5
}

test "a price is cut only if questions alone would take the last heart" {
  (topics, prices) = each(
    ([Topic.pace, Topic.sound, Topic.year], [1, 1, 2]),
    ([Topic.year, Topic.pace, Topic.sound], [2, 1, 1]),
    ([Topic.pace, Topic.year, Topic.artist], [1, 2, 1]),
    ([Topic.year, Topic.artist, Topic.pace], [2, 2, 0]),
    ([Topic.year, Topic.artist, Topic.singer], [2, 2, 0]),
  )

  var call = call_about(topics)
  for at, price in prices {
    before = call.goodwill
    expect call.price(opening_count + at) == price
    call.ask(opening_count + at)
    expect call.goodwill == before - price
  }

  call.play(beacon_cover)
  expect call.status == :delighted and call.listeners() == 200
}

test "after a wrong record no price is cut, and goodwill stops at none" {
  var call = call_about([:year, :artist, :singer])
  call.play(beacon)
  call.ask(3)
  expect call.goodwill == 1 and call.price(4) == 2
  call.ask(4)
  expect call.goodwill == 0 and call.status == :hung_up
}

test "letting a caller go loses listeners, but can't undo a success" {
  var dropped = Call(cover_request()), pleased = Call(cover_request())
  pleased.play(beacon_cover)
  dropped.let_go()
  pleased.let_go()
  expect dropped.listeners() == -100 and pleased.listeners() == 1000
}

test "a right mix-up adds 200 to the right record, once, and a wrong one costs nothing" {
  (naming, listeners) = each((Naming.right, 800), (Naming.wrong, 600), (Naming.nothing, 600))
  var call = Call(cover_request())
  call.play(beacon, :right)
  expect call.listeners() == 0 and call.naming == :nothing
  call.play(beacon_cover, naming)
  call.play(beacon_cover, :right)
  expect call.listeners() == listeners
}

test "a lost caller gives no bonus" {
  var call = Call(cover_request())
  for id in [beacon, boxcar, jalopy, beacon_cover] { call.play(id, :right) }

  expect call.listeners() == -100 and call.naming == :nothing
}
