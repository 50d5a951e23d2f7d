import ./trigger { Wait }
import ./wire { frame, quiet }

fn verdicts(line: [Symbol], block_size: Int = 1000) -> List<(Int, Verdict)> {
  var timer = Timer(), seen = List<(Int, Verdict)>(), start = 0
  for block in line.chunks(block_size) {
    timer.run(block, (at, verdict) => seen.push((start + at, verdict)))
    start += block.size
  }

  seen
}

const rest = quiet(20)

test "a trigger fires 19 ticks after it was offered, however long it waited" {
  wait = each(0..=15)
  expect verdicts(quiet(wait) + frame(9, wait) + rest) == [(19, :fired(9))]
}

test "a full queue fires in the order that it was offered" {
  line = frame(1, 0) + frame(2, 5) + frame(3, 10) + frame(4, 15)
  expect verdicts(line) == [(19, :fired(1)), (19, :fired(2)), (19, :fired(3)), (19, :fired(4))]
}

test "a damaged trigger is rejected, and the one after it fires" {
  var line = frame(1, 0) + frame(2, 5) + rest
  line[each(0..5)] ^= Symbol(1) << each(0..9)
  expect verdicts(line) == [(4, :rejected), (19, :fired(2))]
}

test "a trigger that's cut short by the next is rejected" {
  size = each(1..5)
  expect verdicts(frame(1, 0)[..size].list() + frame(2, 0) + rest)
    == [(size, :rejected), (size + 19, :fired(2))]
}

test "one wrong symbol can't fire a packet that quotes a trigger" {
  var line = wire.framed(7, frame(1, 0).map(next => u8.wrap(next))) + rest
  line[each(0..14)] = each(trigger_start, trigger_end)
  expect verdicts(line).all(((_, verdict)) => verdict is :rejected)
}

type Place = Int where 0 <= it < 5

type Piece =
  | whole(u8, Wait)
  | front(u8, Place)
  | back(u8, Place)
  | flipped(u8, Place, u8)
  | gap(Wait)

type BlockSize = Int where 1 <= it <= 70

test "it fires just the intact frames in any stream" (pieces: List<Piece>, block_size: BlockSize) {
  var line = List<Symbol>()
  for piece in pieces {
    match piece {
      :whole(code, wait) => line += frame(code, wait)
      :front(code, end) => line.extend(frame(code, 0)[..end])
      :back(code, start) => line.extend(frame(code, 0)[start..])
      :flipped(code, at, bits) => {
        line += frame(code, 3)
        line[line.size - 5 + at] ^= bits
      }
      :gap(ticks) => line.grow_by(ticks, idle)
    }
  }

  line += rest
  expect verdicts(line, block_size).filter(((_, verdict)) => verdict is :fired(_))
    == plain_shots(line)
}

// The plain version tries every five symbols in a row as a frame.
fn plain_shots(line: [Symbol]) -> List<(Int, Verdict)> {
  var shots = List<(Int, Verdict)>()
  for at in 0..line.size - 4 {
    found = trigger.decode([line[at], line[at + 1], line[at + 2], line[at + 3], line[at + 4]])
      else continue
    shots.push((at - found.wait + 19, :fired(found.code)))
  }

  shots.sorted_by(((tick, _)) => tick)
}
