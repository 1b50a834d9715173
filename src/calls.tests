import ./fixtures { beacon, beacon_cover, boxcar, cover_request, jalopy }

test "the right record at once wins the most listeners" {
  var call = Call(cover_request())
  call.play(beacon_cover)
  expect call.status == :delighted and call.listeners() == 1000
}

test "hearing every detail and then playing the right record still wins listeners" {
  var call = Call(cover_request())
  expect call.notes().count(note => note is none) == 3
  for slot in 0..detail_count { call.ask(slot) }

  expect call.notes().filter_map(note => note) == call.request.details
  call.play(beacon_cover)
  expect call.status == :delighted and call.listeners() == 400
}

test "a question reveals its own detail and no other" {
  var call = Call(cover_request())
  call.ask(4)
  expect call.notes().map(note => note is not none) == [true, true, true, false, true, false]
}

test "the same question or wrong record is paid for once" {
  var call = Call(cover_request())
  for _ in 0..2 {
    call.ask(5)
    call.play(beacon)
  }

  expect call.goodwill == 2 and call.status == :waiting
}

test "a caller hangs up when goodwill runs out, and then it's too late" {
  var call = Call(cover_request())
  for id in [beacon, boxcar, jalopy, beacon_cover] { call.play(id) }

  expect call.status == :hung_up and call.goodwill == 0 and call.listeners() == -100
}

test "a question can use up the last of the goodwill" {
  var call = Call(cover_request())
  for id in [beacon, boxcar] { call.play(id) }

  call.ask(3)
  expect call.status == :hung_up
}

test "letting a caller go loses listeners, but can't undo a success" {
  var dropped = Call(cover_request()), pleased = Call(cover_request())
  pleased.play(beacon_cover)
  dropped.let_go()
  pleased.let_go()
  expect dropped.listeners() == -100 and pleased.listeners() == 1000
}

test "a right mix-up adds 200 to the right record, once, and a wrong one costs nothing" {
  (naming, listeners) = each((Naming.right, 800), (Naming.wrong, 600), (Naming.nothing, 600))
  var call = Call(cover_request())
  call.play(beacon, :right)
  expect call.listeners() == 0 and call.naming == :nothing
  call.play(beacon_cover, naming)
  call.play(beacon_cover, :right)
  expect call.listeners() == listeners
}

test "a lost caller gives no bonus" {
  var call = Call(cover_request())
  for id in [beacon, boxcar, jalopy, beacon_cover] { call.play(id, :right) }

  expect call.listeners() == -100 and call.naming == :nothing
}
