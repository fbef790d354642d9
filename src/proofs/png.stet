// Why the reader stays inside the data that it has.
part of png

spec fn has_whole_key(chunks: Chunks) -> Bool {
  chunks.header.color_type is not :gray | :color
    or chunks.transparency.is_empty()
    or chunks.transparency.size == 2 * chunks.header.color_type.channels
}

spec fn pass_size(header: Header, pass: Pass) -> Int {
  claim result >= 0

  header.lines(pass) * (1 + header.row_size(pass))
}

spec fn data_size(header: Header, passes: [Pass]) -> Int {
  claim result >= 0

  passes.sum(pass => pass_size(header, pass))
}

proof fn first_pass(header: Header, passes: [Pass]) {
  require passes.size > 0
  claim data_size(header, passes) == pass_size(header, passes[0]) + data_size(header, passes[1..])
}
