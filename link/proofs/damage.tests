import ../timer { Timer }
import ../wire { frame, framed, quiet }

fn fired(line: [Symbol]) -> List<u8> {
  var receiver = Timer(), codes = List<u8>()
  receiver.run(line.list() + quiet(20), (_, verdict) => if verdict is :fired(code) {
    codes.push(code)
  })

  codes
}

// These two are the limits that README.md gives. If a new format lifts one, change both.
test "it takes two wrong symbols to fire a trigger that a packet quotes" {
  (is_start_wrong, is_end_wrong) = (each(false, true), each(false, true))
  var line = framed(7, [0, 131, 3, 131, 0])
  if is_start_wrong { line[4] = trigger_start }
  if is_end_wrong { line[8] = trigger_end }
  expect fired(line) == if is_start_wrong and is_end_wrong { [131] } else { [] }
}

test "two wrong bytes can turn a trigger into one of just 15 others" {
  kept = each(1..4)
  sent = frame(131, 0)
  var others = 0
  for code in 0..=255 {
    for wait in 0..=15 {
      other = frame(u8(code), wait)
      if other != sent and other[kept] == sent[kept] { others += fired(other).size }
    }
  }

  expect others == 15
}
