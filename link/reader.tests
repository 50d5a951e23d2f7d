import ./symbol { garbled, idle }
import ./wire { frame, framed, inserted }

type Seen = payload(List<u8>) | dropped(Flaw) | darkness

fn read_all(line: [Symbol], max_payload: u32 = 10_000) -> List<Seen> {
  var reader = Reader(7, max_payload), seen = List<Seen>(), at = 0
  while at < line.size {
    (count, found) = reader.scan(line[at..])
    at += count
    match found else continue {
      :packet(_) => seen.push(:payload(reader.payload().list()))
      :dropped(flaw) => seen.push(:dropped(flaw))
      :darkness => seen.push(:darkness)
    }
  }

  seen
}

test "triggers anywhere in a packet leave its bytes alone" (payload: List<u8>, cuts: List<u8>) {
  var line = List<Symbol>()
  for at, next in framed(7, payload) {
    for cut in cuts {
      if Int(cut) % (payload.size + 9) == at { line += frame(cut, 0) }
    }

    line.push(next)
  }

  expect read_all(line, u32(payload.size)) == [:payload(payload)]
}

test "a damaged trigger doesn't harm the packet around it" {
  var cut = frame(1, 0)
  cut[each(1..5)] = each(0x55, idle, garbled, packet_end, trigger_start)
  expect read_all(inserted(framed(7, [1, 2, 3]), 5, cut)) == [:payload([1, 2, 3])]
}

test "a packet with a flipped bit isn't delivered, and the next one is" {
  var line = framed(7, [1, 2, 3])
  at = each(0..12)
  line[at] ^= Symbol(1) << each(0..9)

  // Until its address has come, nothing says whose packet it is.
  report: List<Seen> = if at > 2 { [:dropped(:damaged)] } else { [] }
  expect read_all(line + framed(7, [4])) == report + [:payload([4])]
}

test "a false trigger at the end of one packet doesn't cost the next" {
  var line = framed(7, [1, 2, 3])
  line[each(8..12)] = trigger_start
  expect read_all(line + framed(7, [4])) == [:dropped(:damaged), :payload([4])]
}

// README.md gives this as a limit.
test "a packet that's quoted in another is read if its start and its end are both made by damage" {
  (is_start_wrong, is_end_wrong) = each((true, false), (false, true), (true, true))
  var line = framed(8, framed(7, [4]).map(next => u8.wrap(next)))
  if is_start_wrong { line[4] = packet_start }
  if is_end_wrong { line[13] = packet_end }
  expect read_all(line).has(:payload([4])) == (is_start_wrong and is_end_wrong)
}

test "a packet that's too short to hold a checksum is damaged" {
  expect read_all([packet_start, 0, 7, packet_end]) == [:dropped(:damaged)]
}

test "only the reader's own packets have to fit its buffer" {
  line = framed(8, [1, 2, 3]) + framed(7, [1, 2, 3]) + framed(7, [1, 2])
  expect read_all(line, 2) == [:dropped(:larger_than_buffer), :payload([1, 2])]
}

test "each loss of light is found once, and ends the packet" {
  line = inserted(framed(7, [1]), 4, [dark, dark])
  expect read_all([dark].list() + line + [dark]) == [:darkness, :darkness]
}
