fn lines(awaited: [Bool]) -> List<Candidate> {
  List.filled_by(awaited.size, at => Candidate { line_id: at, is_awaited: awaited[at] })
}

expect choose([]) is none
expect choose(lines([each(true, false)])) == 0
expect choose(lines([false, true, false])) == 1
expect choose(lines([true, false, true])) is none
expect choose(lines([false, false])) is none
