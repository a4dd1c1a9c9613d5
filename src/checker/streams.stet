// What a `for` goes through: a list, its items with their numbers or with others, or its groups.
part of checker

// `items` is an iterator over the list, and `names` says what the loop's variables make of each
// item. `turns` is what the loop really goes through, if that isn't the list itself.
data Stream {
  items: Temp,
  names: List<(Variable, Formula)>,
  group: Group? = none,
  turns: Ref? = none,
  others: List<Ref> = [],             // what it reads in step with the list
  counter: (Variable, Temp)? = none,  // `enumerate`'s, and the numbers that it gets
  indexed: List<Pass> = [],           // through the lists that it takes items from by index
  sweep: Sweep? = none,
}

fn Stream.passes(self) -> List<Pass> { [Pass { items: @items, names: @names }] + @indexed }

// The values that the variable gets, if it gets a list's whole items or counts them.
fn Stream.indexes_in(self, variable: Variable) -> Temp? {
  if @counter is some((name, numbers)) and name == variable { return numbers }
  if @names.has((variable, formulas.item)) { @items } else { none }
}

// The variable that gets each group, and the terms that a group's items agree on.
data Group { variable: Variable, fixed: List<Term> }

fn Checker.stream(edit self, iteration: syntax.Iteration, site: Site) -> Stream {
  if iteration.source.form is :call(call) and iteration.target.form is :tuple([first, second], _) {
    callee = @names.meaning(call.callee)
    if callee == :library("enumerate")
        and arrange(call, ["iterable", "start"], 1) is some(arguments) {
      items = @view_of(@evaluate(arguments["iterable"]), site)
      if arguments.get("start") is some(start) { @glance(start) }
      turns = @pairs_with(items, [], site)
      var stream = Stream { items, names: names_in(second, formulas.item), turns }
      if first.form is :variable(variable)
          and arguments.size == 1
          and not iteration.subscripts.is_empty() {
        numbers = @fresh(first.site, :plain, Order { keys: [@by_value()] })
        @state.value(numbers).signs = :alike
        if names_in(iteration.target, formulas.item).any(((name, _)) => name == variable) {
          stream.counter = (variable, numbers)
        }
      }

      return stream
    }

    whole = if call.callee.form is :variable(_)
        and callee is :unknown
        and @choices_for(call.callee) is [some(choice)] {
      @whole_call(choice, call)
    } else {
      call
    }

    if @names.meaning(whole.callee) == :library("itertools.groupby")
        and arrange(whole, ["iterable", "key"], 1) is some(arguments) {
      return @groups(arguments, first, second, iteration.source.site)
    }
  }

  if iteration.source.form is :call(call)
      and @names.meaning(call.callee) == :library("zip")
      and iteration.target.form is :tuple(targets, _)
      and targets.size == call.arguments.size
      and not targets.is_empty()
      and not (targets + call.arguments).any(part => part.form is :starred(_)) {
    return @zipped(call, targets, site)
  }

  source = @evaluate(iteration.source)
  @run_special(source, ["__iter__", "__next__"], [], site)
  items = @view_of(source, site)
  Stream { items, names: names_in(iteration.target, formulas.item) }
}

// The loop is taken to go through the first list that has an order, other than a range.
fn Checker.zipped(edit self, call: Call, targets: [Expr], site: Site) -> Stream {
  lists = call.arguments.map(argument => @evaluate(argument))
  for keyword in call.keywords { @glance(keyword.value) }
  rows: List<Ref> = [Ref { root: :built(@context, site) }]
  var chosen: Int? = none
  for at, list in lists {
    @shared.graph.put(rows, [Link.element, :place(at)], links.inside(@state.value(list).refs, [
      :member,
    ]))
    is_count =
      call.arguments[at].form is :call(inner) and @names.meaning(inner.callee) == :library("range")
    if chosen is none and not is_count and not @known(list).likely.keys.is_empty() { chosen = at }
  }

  items = @view_of(lists[chosen else 0], site)
  if lists.any(list => @state.value(list).kind is :unknown) { @state.value(items).kind = :unknown }

  // A name that's given twice gets the later value.
  others = targets[(chosen else 0) + 1..].flat_map(target => names_in(target, formulas.item))
  names = names_in(targets[chosen else 0], formulas.item)
  Stream {
    items,
    names: names.filter(((name, _)) => not others.any(((other, _)) => other == name)),
    turns: rows[0],
    others: lists
      .filter(list => list != lists[chosen else 0])
      .flat_map(list => @state.value(list).refs),
  }
}

// Pairs that have the list's items at `path` in their second places.
fn Checker.pairs_with(edit self, list: Temp, path: [Link], site: Site) -> Ref {
  pairs = Ref { root: :built(@context, site) }
  items = links.inside(@state.value(list).refs, [:member])
  @shared.graph.put([pairs], [Link.element, :place(1)] + path, items)
  pairs
}

fn Checker.groups(
  edit self,
  arguments: Arguments,
  label: Expr,
  members: Expr,
  site: Site,
) -> Stream {
  (list, sorting, _) = @group(arguments, site)
  items = @view_of(list, site)
  if not sorting.is_pure { @state.value(items).kind = :unknown }

  // Each group's label is the key of one of its items.
  var names = List<(Variable, Formula)>()
  if label.form is :variable(variable) and sorting.keys is [key] and not key.is_descending {
    names.push((variable, @shared.table.formula(key.term)))
  }

  turns = @pairs_with(items, [:element], site)
  :variable(variable) = members.form else return Stream { items, names: [], turns }
  names.retain(((name, _)) => name != variable)
  Stream {
    items,
    names,
    group: Group { variable, fixed: sorting.keys.map(key => key.term) },
    turns,
  }
}

// Gives the loop's variables the next item.
fn Checker.take_next(edit self, target: Expr, stream: Stream) {
  turns = if stream.turns is some(pairs) { [pairs] } else { copy @state.value(stream.items).refs }
  @assign(target, @taken_from(links.inside(turns, [:member]), target.site))
  if stream.sweep is some(sweep) { @take_next_list(sweep) }
  if stream.group is some(group) {
    members = @view_of(stream.items, target.site)
    var known = @known(members).map(order => order.after_filter(group.fixed))

    // groupby read this group's first key during the last turn, which may have changed it since.
    keys = group.fixed.map(term => Key { term })
    if not @known(members).certain.is_grouped_by(keys) { known.certain = Order {} }
    @learn(members, known, target.site, :filtered)
    @bind_variable(group.variable, members, target.site)
  }

  @state.begin_passes(stream.passes())
}

// The variables of a loop's target, and the piece of `whole` that each one gets.
fn names_in(target: Expr, whole: Formula) -> List<(Variable, Formula)> {
  var names = List<(Variable, Formula)>()
  match target.form {
    :variable(variable) => names.push((variable, whole))
    :tuple(parts, _) | :list(parts, _) => for at, part in parts {
      if part.form is :starred(_) { break }
      names.append(names_in(part, whole.at(at)))
    }
    else => {}
  }

  // A name that has two pieces, as in `for _, _, date in rows`, stands for neither.
  names.filter(((variable, _)) => names.count(((other, _)) => other == variable) == 1)
}
