type Small = Int where 0 <= it <= 12

test "a line delays by its length, however the input is cut" (length: Small, cuts: List<Small>) {
  var line = DelayLine(length), sent = List.filled(length, dark), output = List<Symbol>()
  for size in cuts {
    input = List.filled_by(size, at => Symbol.wrap(sent.size + at))
    sent.extend(input)
    line.pass(input, piece => output.extend(piece))
    expect output == sent[..sent.size - length]
  }
}
