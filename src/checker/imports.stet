// The first import of a named script runs its top level, so its lists are in the order that it
// leaves them in, and what it does to other scripts' lists counts.
part of checker

data Imports {
  depth: Size = 0,            // how many are running
  left: Set<StepId> = Set(),  // the last steps of the values that they have left
}

// The line at `site` imports these, as it names them.
fn Checker.import_modules(edit self, modules: [Text], site: Site) {
  for script in modules.flat_map(module => @names.program.run_by(site.script, module)) {
    @import_script(script, site, is_sure: true)
  }

  @unseen(site)
}

// It isn't sure to be imported here if the line is only previewed.
fn Checker.import_script(edit self, script: Size, site: Site, is_sure: Bool) {
  if edit @purpose is :preview(preview) {
    preview.imported.add(script)
    return
  }

  // A kept order has to survive each script by itself, and no import makes a sort needless.
  if not @may_judge_a_search() { return }
  earlier = copy @state.imported.get(script)
  if earlier == true or script == @root.script or @state.reach is :unreachable { return }

  program = @names.program
  is_alone = @root != program.sources[@root.script].script.scope
  if is_alone and program.loaded_with(@root.script).has(script) { return }
  if is_alone and @is_idle() {
    for each_one in program.loaded_with(script) { @state.imported[each_one] = true }
    return
  }

  skipped = if is_alone or not is_sure or earlier == false {
    copy @state
  } else {
    State.unreachable()
  }

  reach = copy @state.reach
  @state.imported[script] = true
  @run_import(program.sources[script].script, is_alone, site)

  // Nothing is known of a script that never ends, but what follows is judged all the same.
  if @state.reach is :unreachable {
    @calls.running.swap_remove(program.sources[script].script.scope)
    @state.reach = reach
  }

  @merge(skipped, site)
  if is_sure { @state.imported[script] = true }
}

// A function that `is_alone` may be called long after the import, so it learns nothing from that.
fn Checker.run_import(edit self, script: syntax.Script, is_alone: Bool, site: Site) {
  first_step = @history.size()
  (context, exits) = (replace(edit @context, 0), replace(edit @flow.exits, Map()))
  if not is_alone and not script.has_unknown_names { @calls.running.add(script.scope) }
  @imports.depth += 1
  @run_to_end(script.body)
  @imports.depth -= 1
  @context = context

  // Python forgets a script whose import fails.
  var raised = @take_exit(:raised)
  @flow.exits = exits
  raised.leave(script.scope, @shared.table)
  _ = raised.imported.swap_remove(script.scope.script)
  @set_aside(:raised, raised, site)

  if is_alone { @state.leave(script.scope, @shared.table) }
  @imports.left.extend(@state.steps().filter(step => step >= first_step))
}

// If an import has left the value with no order to tell of, then it just comes from this line.
fn Checker.receive(edit self, value: Temp, site: Site) {
  last = copy @state.value(value).step
  if not @imports.left.has(last) or says_anything(last, @history) { return }
  if @history.ancestors([last]).any(step => @keeps.sought.has(step)) { return }
  @state.value(value).step = @history.add(Step { site, event: :arrived, order: Order {} })
}

// What a sort starts from. A script that sorts a list which it has imported empty expects other
// code to have filled that, so it's held to the order that it asks for.
fn Checker.before_sort(self, list: Temp) -> Known {
  Value { known, step, .. } = @state.value(list)
  if known.likely.is_trivial and @imports.left.has(step) { Known {} } else { known }
}
