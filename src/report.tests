import ./helpers { gauge, points }

test "a reply without the right receipt is explained" {
  unconfirmed = "A  failed    unchanged, as the upload wasn't confirmed"
  expect line("A", 1, :upload_failed(:no_receipt))
    == "{unconfirmed}: the gateway's reply isn't a receipt"
  expect line("A", 1, :upload_failed(:wrong_receipt))
    == "{unconfirmed}: the gateway's receipt is for another sensor or file"
}

test "a request that the gateway's Retry-After held back is explained" {
  reason = "not sent, as the gateway asked for too long a pause"
  expect line("A", 1, :upload_failed(:not_confirmed(:missed_turn(:held_back))))
    .ends_with(": {reason}")
  expect line("A", 1, :activation_failed(:not_done(:missed_turn(:held_back)), "t1"))
    == "A  failed    unchanged, as table t1 wasn't activated: {reason}"
}

test "neither a name nor a table's id can forge a line" {
  curve = curves.fit(gauge(), points([(0, 0), (9, 9)]))
  expect line("é\r", 3, :updated(curve, "t1\nB  updated"))
    == "é\u{fffd}   updated   table t1\u{fffd}B  updated, 2 breakpoints, largest error 0"
}
