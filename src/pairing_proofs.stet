// Why adding up the groups gives the old rate that the rules find in the files.
part of pairing

proof fn work_at(lines: [Frozen<Line>], address: Address) {
  claim own_week(lines_at(lines, address)) == work.at(own_week(lines), address)
  claim work_in(lines_at(lines, address)) == work.at(work_in(lines), address)

  if lines.last() is some(line) {
    before = lines[..lines.size - 1]
    work_at(before, address)
    prove lines == before + [line]
    work.one_more_line(before, line)
    work.one_more_line(lines_at(before, address), line)
  }
}

proof fn work_has_lines(lines: [Frozen<Line>]) {
  claim every each in work_in(lines) { lines.any(line => line.address == each.address) }

  if lines.last() is some(line) {
    before = lines[..lines.size - 1]
    work_has_lines(before)
  }
}
