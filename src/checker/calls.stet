part of checker

// A call's arguments by their parameters' names, in the order that Python works them out.
type Arguments = Map<Text, Expr>

// Returns none unless the call plainly fits. The first `required` parameters have no defaults.
fn arrange(call: Call, parameters: [Str], required: Int) -> Arguments? {
  var arguments = Arguments()
  for at, argument in call.arguments {
    if argument.form is :starred(_) { return none }
    arguments[try parameters.get(at)] = argument
  }

  for keyword in call.keywords {
    label = try keyword.label
    if not parameters.has(label) or arguments.has(label) { return none }
    arguments[label] = keyword.value
  }

  if parameters[..required].all(name => arguments.has(name)) { arguments } else { none }
}

fn all_arguments(call: Call) -> List<Expr> {
  call.arguments + call.keywords.map(keyword => keyword.value)
}

fn only_argument(call: Call) -> read Expr? {
  [argument] = call.arguments else return none
  if argument.form is :starred(_) or not call.keywords.is_empty() { none } else { argument }
}

fn Checker.call(edit self, call: Call, is_consumed: Bool, site: Site) -> Temp {
  @evaluated.settled.swap_remove((@context, call.callee.site))
  match @names.meaning(call.callee) {
    :class(class) => if @make_object(class, call, site) is some(object) { return object }
    :library(full_name) => {
      if @library_call(full_name, call, is_consumed, site) is some(result) { return result }
      if full_name == "importlib.import_module" and @names.module_in(call) is some(module) {
        @import_modules([module], site)
      }

      if full_name == "getattr"
          and @field_at(call.arguments.get(1) else call.callee) is some(title) {
        @open_methods([], title)
      }

      if library.only_reads(full_name) or (full_name == "getattr" and @starts_with_object(call)) {
        return @reader_call(call, site)
      }
    }
    :function(function) => {
      program = @names.program
      return @follow(program.functions[function], call, is_consumed, site)
        else @unfollowed_call(function, call, site)
    }
    :decorated(function) => return @unfollowed_call(function, call, site)
    :attribute_getter(_) | :item_getter(_) => {
      for argument in all_arguments(call) { @glance(argument) }
      return @taken(site)
    }
    else => {}
  }

  if call.callee.form is :attribute(owner, title)
      and @shared.assigned.of(call.callee, @names).is_empty() {
    if library.is_log_method(title) and @names.is_logger(owner) { return @pure_call(call, site) }
    return @method_call(owner, title, call, is_consumed, site)
  }

  found = @choices_for(call.callee)
  is_direct = @names.meaning(call.callee) is :library(_)  // Its arguments didn't fit.
  if found.is_empty() or is_direct {
    @unknown_call(call, site)
  } else {
    @call_chosen(found, call, is_consumed, site)
  }
}

fn Checker.unknown_call(edit self, call: Call, site: Site) -> Temp {
  result = @unseen_call(call, site)
  @call_held(@refs_of(call.callee), call, result, site)
  if @state.has_holders() and @find(call.callee) is some(callee) {
    @run_special(callee, ["__call__"], @all_refs(call), site)
  }

  result
}

// What's called may be a function or a bound method that was kept, as in `add = xs.append`.
fn Checker.call_held(edit self, callee: [Ref], call: Call, result: Temp, site: Site) {
  @may_give(result, @call_back(callee, @all_refs(call), site, is_indirect: false))
}

fn Checker.unfollowed_call(edit self, function: Site, call: Call, site: Site) -> Temp {
  @glance(call.callee)
  result = @unseen_call(call, site)
  @skip(function, site)
  @may_give(result, @preview_call(function, call, site))
  result
}

// Returns none, having done nothing, if it doesn't know the function or the arguments don't fit.
fn Checker.library_call(
  edit self,
  full_name: Str,
  call: Call,
  is_consumed: Bool,
  site: Site,
) -> Temp? {
  if library.is_pure_function(full_name) or full_name == "print" { return @pure_call(call, site) }

  title = full_name.cut_last('.').1 else full_name
  match try library.role_of(full_name) {
    :sorted => @sorted(try arrange(call, ["iterable", "key", "reverse"], 1), site)
    :search => @search(title, try arrange(call, ["a", "x", "lo", "hi", "key"], 2), site)
    :insort => @insort(title, try arrange(call, ["a", "x", "lo", "hi", "key"], 2), site)
    :list if call.arguments.is_empty() => @display([], :mixed, site)
    :list | :distinct => @copy_of(@consume(try only_argument(call)), site)
    :copy => @duplicate(@evaluate(try only_argument(call)), site)
    :container => @new_container(full_name, call, site)
    :reversed => {
      view = @view_of(@evaluate(try only_argument(call)), site)
      @learn(view, @known(view).map(order => order.reversed()), site, :reversed)
      view
    }
    :select(keeps_true) => {
      arguments = try arrange(call, ["test", "iterable"], 2)
      @select(arguments["test"], arguments["iterable"], keeps_true, is_consumed, site)
    }
    :map => {
      arguments = try arrange(call, ["function", "iterable"], 2)
      @map(arguments["function"], arguments["iterable"], is_consumed, site)
    }
    :iterator => {
      arguments = try arrange(call, ["iterable", "start", "stop", "step"], 1)
      view = @view_of(@evaluate(arguments["iterable"]), site)
      for label, argument in arguments {
        if label != "iterable" { @glance(argument) }
      }

      // compress reads a second iterable, and iter calls a function if it has two arguments.
      if arguments.size > 1 and title != "islice" { @state.value(view).kind = :unknown }
      if arguments.size > 1 and title == "iter" { @lend_callbacks(call.arguments, site) }
      view
    }
    :partial => @partial(call, site)
    :range => @range(call, site)
    :shuffle => {
      name = try only_argument(call)
      @change(name, @evaluate(name), Known {}, Cause { site, event: :shuffled })
      @fresh(site, :plain)
    }
    :setattr => {
      [owner, field, value] = call.arguments else return none
      for argument in [owner, field, value] { @store(argument) }
      @unseen(site)
      @invalidate(@shared.table.using_field(@field_at(field)), site)
      @outdate_fields(@field_at(field), site, _ => true)
      @fresh(site, :plain)
    }
    :exit => {
      result = @reader_call(call, site)
      @leave(:raised, site)
      result
    }
    :group => @delayed_grouping(try arrange(call, ["iterable", "key"], 1), site)
    :summary => {
      for argument in call.arguments {
        // Given several arguments, it may return one of them.
        value = @consume(argument)
        if call.arguments.size > 1 { @state.share(value, is_stored: true) }
      }

      for keyword in call.keywords {
        if keyword.label != "key" {
          @store(keyword.value)
          continue
        }

        sorting = @sorting(keyword.value)
        if not sorting.is_pure { @unseen(site) }
        items = call.arguments.flat_map(argument => {
          if call.arguments.size > 1 { @refs_of(argument) } else { @inside(argument, [:member]) }
        })

        @call_key(keyword.value, sorting, items, site)
      }

      @taken(site)
    }
    :reader => @reader_call(call, site)
  }
}

// Goes by the most that's known of the method. Each try returns none if it doesn't apply.
fn Checker.method_call(
  edit self,
  owner: Expr,
  title: Str,
  call: Call,
  is_consumed: Bool,
  site: Site,
) -> Temp {
  // These come before the owner is worked out. That would count `super()` as unseen code, and a
  // class's name as passing its constructor around.
  named = @call_super(owner, title, call, is_consumed, site)
    else @call_by_class(owner, title, call, is_consumed, site)
  if named is some(result) { return result }

  receiver = @evaluate(owner)
  @note_view(receiver, title, call)

  // An object or a dict that's tracked shows what the method is, whatever it's called.
  tracked = @call_member(owner, receiver, call, is_consumed, site)
    else @dict_method(owner, receiver, title, call, site)
  if tracked is some(result) { return result }

  // From here on it isn't followed, so the scripts' methods of that name have to be judged alone.
  if @state.value(receiver).kind is :unknown {
    @open_methods(copy @state.value(receiver).refs, title)
  }

  // A generator is known by its object's class, and so outranks what only goes by the name.
  @generate_by_method(owner, receiver, title, call, is_consumed, site)
    else @call_as_builtin(owner, receiver, title, call, site)
    else @unknown_method(owner, receiver, title, call, site)
}

// It's taken for Python's own method of that name, but a class of the scripts may have one too.
fn Checker.call_as_builtin(
  edit self,
  owner: Expr,
  receiver: Temp,
  title: Str,
  call: Call,
  site: Site,
) -> Temp? {
  may_be_own =
    @state.value(receiver).kind is :unknown and not @names.program.methods_named(title).is_empty()
  result = try @builtin_method(owner, receiver, title, call, site)
  if may_be_own {
    @state.value(receiver).kind = :unknown
    @unseen(site)
    shield = @shield(@methods_of(owner, title), is_followed: false)
    @may_give(result, @preview_methods(owner, title, call, site))
    @unshield(shield)
  }

  result
}

// It may be unseen code, any of the scripts' methods of that name, or a function that the object
// has in an attribute. So it has the effects of all three.
fn Checker.unknown_method(
  edit self,
  owner: Expr,
  receiver: Temp,
  title: Str,
  call: Call,
  site: Site,
) -> Temp {
  result = @unseen_call(call, site)
  @hand_over(owner, receiver, site)
  @resume(copy @state.value(receiver).refs, site)

  methods = @methods_of(owner, title)
  shield = @shield(methods, is_followed: false)
  for method in methods { @skip(method, site) }
  @may_give(result, @preview_methods(owner, title, call, site))
  @unshield(shield)
  @note_sorted_again(owner, title)
  if not methods.is_empty() { _ = @take_kept(result, owner, title, is_called: true) }

  if not @is_idle() {
    attribute = @inside(owner, [:attribute(title)])
    held = @shared.graph.sources(attribute).filter(ref => ref.path.last() != :attribute(title))
    @call_held(held, call, result, site)
  }

  result
}

// Returns none, having done nothing, if it doesn't know the method or the arguments don't fit.
fn Checker.builtin_method(
  edit self,
  owner: Expr,
  receiver: Temp,
  title: Str,
  call: Call,
  site: Site,
) -> Temp? {
  if library.is_reader_method(title) { return @reader_call(call, site) }
  if library.is_pure_method(title) {
    for argument in all_arguments(call) { @store(argument) }
    return if title == "get" { @taken(site) } else { @fresh(site, :container) }
  }

  if title == "sort" and call.arguments.is_empty() {
    @sort_in_place(owner, receiver, try arrange(call, ["key", "reverse"], 0), site)
    return @fresh(site, :plain)
  }

  if title == "join" and only_argument(call) is some(texts) {
    if @state.value(receiver).kind is not :plain { return @reader_call(call, site) }
    _ = @consume(texts)
    return @fresh(site, :plain)
  }

  @list_method(owner, receiver, title, call, site)
    else @container_method(owner, receiver, title, call, site)
}

fn Checker.pure_call(edit self, call: Call, site: Site) -> Temp {
  for argument in all_arguments(call) { @glance(argument) }
  @fresh(site, :plain)
}

fn Checker.reader_call(edit self, call: Call, site: Site) -> Temp {
  for argument in all_arguments(call) { @glance(argument) }
  @lend_callbacks(all_arguments(call), site)
  if not (@names.meaning(call.callee) is :library(full_name) and library.is_lazy(full_name)) {
    @resume(@all_refs(call), site)
  }

  @unseen(site)
  @arrival(site)
}

fn Checker.unseen_call(edit self, call: Call, site: Site) -> Temp {
  arguments = all_arguments(call)
  result = @hand_values(arguments, arguments.map(argument => @evaluate(argument)), site)
  @hand_callbacks(arguments, site)
  result
}

fn Checker.hand_values(edit self, arguments: [Expr], values: [Temp], site: Site) -> Temp {
  for at, argument in arguments {
    if argument.form is not :starred(_) { @hand_over(argument, values[at], site) }
    @note_put(copy @state.value(values[at]).refs)
  }

  @unseen(site)
  result = @arrival(site)
  @state.value(result).is_new = true
  result
}

fn Checker.hand_over(edit self, name: Expr, value: Temp, site: Site) {
  if @state.value(value).kind is :plain { return }
  if name.form is not :tuple(_, _) { @hand_places(value, site) }
  @change(name, value, Known {}, Cause { site, event: :handed })
  @outdate_counts(copy @state.value(value).refs, site)
}
