import ./formulas { item }
import ./order { Key, Order }
import ./samples { program_of }
import ./values { Known }

fn at(line: Int) -> Site { Site { script: 0, line, id: 0 } }

test "a report names the lines that established and destroyed the order" {
  var table = Table.new(), history = History.new()
  first = Key { term: table.term(item.at(0)) }
  second = Key { term: table.term(item.at(1)), is_descending: true }
  loaded = history.add(Step { site: at(1), event: :arrived, order: Order {} })
  order = Order { keys: [first, second] }
  sorted = history.add(Step { site: at(2), event: :sorted, order, earlier: [loaded] })
  added = history.add(Step { site: at(4), event: :added, order: Order {}, earlier: [sorted] })

  list = Value { kind: :container, step: added, origins: Set() }
  need = Need { is_grouping: true, keys: [first] }
  grouping = Use { site: at(5), function: "groupby", list: "rows", need }
  sort = Use { site: at(3), function: "sorted", list: none, need: Need { keys: [first] } }
  found = [
    unmet(
      grouping,
      list.known.likely,
      history.blame(list.step, had => table.meets(had, need)),
      table,
    ),
    unmet(
      Use { ..grouping, site: at(6) },
      list.known.likely,
      history.blame(loaded, had => table.meets(had, need)),
      table,
    ),
    needless(sort, Value { ..list, known: Known.exactly(order), step: sorted }, history, table),
  ]

  expect report(found, program_of([("a.py", "")])) == """
    a.py:3: needless-sort: sorted only copies its list, which is already sorted by item[0]
      a.py:2: established here: sorted by item[0], then item[1] descending
    a.py:5: unmet-order: groupby needs `rows` grouped by item[0], but it's in no known order
      a.py:2: established here: sorted by item[0], then item[1] descending
      a.py:4: destroyed here: items are added
    a.py:6: unknown-order: groupby needs `rows` grouped by item[0], but it's in no known order
      a.py:1: never sorted: it comes from here

    """
}
