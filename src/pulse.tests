fn read_all(edit pulse: Pulse) -> List<u8> {
  var all = List<u8>()
  loop {
    piece = pulse.next_input(4096)
    if piece.is_empty() { return all }
    all.extend(piece)
  }
}

test "a reply is heard however it's split, and nothing else is taken for one" {
  (input, is_reply) = each(("a\x1b\x1b[0nb", true), ("a[0n\x1b[1;2Rb", false))
  cut = each(0..=input.size)
  var pulse = Pulse.new(), passed = List<u8>()
  pulse.set_watching(true)
  for piece in [input[..cut], input[cut..]] {
    pulse.receive(piece.bytes)
    passed.extend(read_all(edit pulse))
  }

  for _ in 0..10 { _ = pulse.count_beat() }
  expect passed == input.bytes and pulse.is_frozen() == is_reply
}

test "keys that come with the reply that ends a freeze are blind just if they're ahead of it" {
  var pulse = Pulse { has_answered: true, unanswered: 2, silent_beats: beats_to_freeze }
  pulse.receive("qy{reply}{reply}\r".bytes)
  expect pulse.next_input(4096) == "qy{reply}".bytes and pulse.is_frozen()
  expect pulse.next_input(4096) == "{reply}\r".bytes and not pulse.is_frozen()
}

test "an Esc isn't held for ever after a query was lost" {
  var pulse = Pulse { has_answered: true, unanswered: 1 }
  pulse.receive([escape])
  expect read_all(edit pulse).is_empty() and pulse.should_ask()
  pulse.count_query()
  pulse.receive(reply.bytes)
  expect read_all(edit pulse) == "{escape_key}{reply}".bytes and not pulse.should_ask()
}
