import ./workshop { Workshop }

test "a workshop from before there were instruments keeps all that it had" (was: WorkshopV1) {
  now = json.decode_saved<Workshop>(json.encode(was))
  [only] = now.instruments.values() else panic("it has one instrument")
  expect only.name == "Instrument 1" and only.favorite == was.favorite
  expect now.stock == was.stock and now.request_for(only) == was.request
  expect now.ties.is_empty()
}
