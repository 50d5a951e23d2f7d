type Count = Int where 0 <= it <= 7
type Step = push(Count) | drain(Count) | keep(Count, Count)

test "a queue behaves like a plain list" (steps: List<Step>) {
  var queue = Queue(7), model = List<Symbol>()
  for number, step in steps {
    match step {
      :push(count) => if model.size + count <= 7 {
        symbols = List.filled_by(count, at => Symbol.wrap(number * 8 + at))
        queue.push(symbols)
        model.extend(symbols)
      }
      :drain(count) => {
        var output = List.filled(count, Symbol(0))
        drained = queue.drain(edit output)
        expect output[..drained] == model.first_items(count)
        model.remove_range(0, drained)
      }
      :keep(start, end) => if start <= end <= model.size {
        queue.keep(start, end)
        model = copy model[start..end]
      }
    }

    expect queue.waiting() == model and queue.room() == 7 - model.size
  }
}
