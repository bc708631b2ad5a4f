// The numbers that a reader would take a name such as "#1–2, #4" to mean.
fn read_back(name: Str) -> List<ChangeId> {
  var ids = List<ChangeId>()
  for part in name.split_text(", ") {
    ends = (part.strip_prefix("#") else panic("a number has no #")).cut_text("–")
    first = ends.0.to_int() else panic("a range has no start")
    last = (ends.1 else ends.0).to_int() else panic("a range has no end")
    for id in first..=last { ids.push(id) }
  }

  ids
}

test "a name stands for exactly the changes that it was given" (first: u8, are_kept: List<Bool>) {
  var ids: List<ChangeId> = [Int(first) + 1]
  for place, is_kept in are_kept {
    if is_kept { ids.push(Int(first) + 2 + place) }
  }

  expect read_back(span(ids)) == ids
}
