fn Liveness.list(self) -> List<Int> {
  List.filled_by(@needed.size, at => at).filter(at => @needed[at])
}

test "undoing an arm gives back its net changes, and leaves the outer arm's" {
  var live = Liveness(4)
  outer = live.begin_arm()
  live.set(0, true)
  inner = live.begin_arm()
  live.set(0, false)
  live.set(1, true)
  live.set(2, true)
  live.set(2, false)
  expect live.undo_arm(inner).keys().sorted() == [0, 1] and live.list() == [0]
  expect live.undo_arm(outer).keys() == [0] and live.list() == []
}

test "each exit leads to what was needed there, in any order" {
  var live = Liveness(4)
  live.set(0, true)
  live.mark_return()
  live.set(1, true)
  live.set(2, true)
  _ = live.begin_loop([2])
  live.take_exit(each(Way.all))
  live.set(3, true)
  way = each(Way.all)
  live.take_exit(way)
  expect live.list() == match way {
    :return => [0][..]
    :break => [0, 1][..]
    :continue => [0, 1, 2][..]
  }
}

test "the changes to each exit are those that taking it makes" {
  var live = Liveness(4)
  live.set(0, true)
  live.mark_return()
  live.set(1, true)
  live.set(2, true)
  _ = live.begin_loop([2])
  live.set(0, false)
  live.set(3, true)
  (way, changes) =
    each((Way.return, [0, 1, 2, 3][..]), (Way.break, [0, 2, 3][..]), (Way.continue, [0, 3][..]))

  expect live.changes_to(way).sorted() == changes and live.list() == [1, 2, 3]
  live.take_exit(way)
  expect live.changes_to(way).is_empty()
}
