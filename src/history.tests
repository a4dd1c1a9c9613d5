import ./order { Key, trivial }

const district = Key { term: 0 }
const date = Key { term: 1 }

fn History.at(edit self, line: Int, event: Event, keys: [Key], earlier: [StepId]) -> StepId {
  @add(Step { site: Site { script: 0, line, id: 0 }, event, order: Order { keys }, earlier })
}

// The lines that are blamed for a list that isn't sorted by date.
fn History.lines(self, last: StepId) -> (List<Int>, Int?, Int?, Int?) {
  blame = @blame(last, order => order.is_sorted_by([date]))
  established = blame.established.map(step => step.site.line)
  (established, blame.destroyed?.site.line, blame.latest?.site.line, blame.start?.site.line)
}

test "the blame falls on the line that destroyed the order, and not on the last change" {
  var history = History.new()
  loaded = history.at(1, :arrived, [], [])
  by_date = history.at(2, :sorted, [date], [loaded])
  appended = history.at(3, :added, [], [by_date])
  by_district = history.at(4, :sorted, [district], [appended])
  expect history.lines(loaded) == ([], none, none, 1)
  expect history.lines(appended) == ([2], 3, none, none)
  expect history.lines(by_district) == ([2], 3, 4, none)
}

test "an order that a list never had is blamed on the sort that it did have" {
  var history = History.new()
  loaded = history.at(1, :arrived, [], [])
  by_district = history.at(2, :sorted, [district], [loaded])
  expect history.lines(by_district) == ([], none, 2, none)
}

test "a branch is only blamed if no line in it destroyed the order" {
  var history = History.new()
  loaded = history.at(1, :arrived, [], [])
  by_date = history.at(3, :sorted, [date], [loaded])
  sorted_on_one_path = history.at(2, :joined, [], [by_date, loaded])
  appended = history.at(5, :added, [], [by_date])
  lost_on_one_path = history.at(4, :joined, [], [by_date, appended])
  expect history.lines(sorted_on_one_path) == ([3], 2, none, none)
  expect history.lines(lost_on_one_path) == ([3], 5, none, none)
}

test "an order is established by the last sort on each path" {
  var history = History.new()
  loaded = history.at(1, :arrived, [], [])
  first = history.at(3, :sorted, [date], [loaded])
  refined = history.at(4, :sorted, [date, district], [first])
  second = history.at(6, :sorted, [date], [loaded])
  joined = history.at(2, :joined, [date], [refined, second])
  steps = history.established(joined, order => order.is_sorted_by([date]))
  expect steps.map(step => step.site.line) == [4, 6]
}

test "a list that starts out empty never had an order to lose" {
  var history = History.new()
  empty =
    history.add(Step { site: Site { script: 0, line: 1, id: 0 }, event: :built, order: trivial })
  appended = history.at(3, :added, [], [empty])
  filled = history.at(2, :joined, [], [empty, appended])
  by_district = history.at(4, :sorted, [district], [filled])
  expect history.lines(filled) == ([], 3, none, none)
  expect history.lines(by_district) == ([], none, 4, none)
}
