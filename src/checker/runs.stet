// The kinds of run. They all walk lines in the same way, and differ in what's done with the result.
part of checker

// The main checker judges and surveys, by turns. Each of the others is a helper, which is made for
// one question.
type Purpose =
  | judge(Verdicts)   // finds what to report (callers.stet)
  | survey(Survey)    // finds the orders that classes keep (surveys.stet)
  | preview(Preview)  // finds what a call that isn't followed changes and gives (previews.stet)
  | record            // runs one scope, to see what that puts where (scenes.stet)
  | review            // runs nothing, and answers questions about such a record
  | probe             // runs one method, to see whether it always sorts (sharers.stet)

fn Checker.is_preview(self) -> Bool { @purpose is :preview(_) }

fn Checker.is_survey(self) -> Bool { @purpose is :survey(_) }

fn Checker.previewing(self) -> edit Preview? {
  if edit @purpose is :preview(preview) { preview } else { none }
}

fn Checker.verdicts(self) -> edit Verdicts {
  if edit @purpose is :judge(verdicts) { verdicts } else { panic("it's judging") }
}

fn Checker.survey(self) -> edit Survey {
  if edit @purpose is :survey(survey) { survey } else { panic("it's surveying") }
}

// A run can also make two detours, and then goes on as it was. It may run a script that it imports
// (imports.stet), and it may try out a generator, whose lines don't really run there (yields.stet).
fn Checker.is_importing(self) -> Bool { @imports.depth > 0 }

fn Checker.is_trying_out(self) -> Bool { @trial is not none }

fn Checker.judges_searches(self) -> Bool { @purpose is :judge(_) and not @is_trying_out() }

// A sort has to be needless for any caller or importer, so it's only judged among the root's own
// lines.
fn Checker.judges_sorts(self) -> Bool {
  @purpose is :judge(_) and @context == 0 and not @is_importing()
}

// Some work is only worth doing for a search, which most runs never come to.
fn Checker.may_judge_a_search(self) -> Bool { @purpose is :judge(_) and @plan.searching.has(@root) }

// Whether the line is at a script's top level, and is only run for what it leaves to other code.
fn Checker.is_setting_up(self) -> Bool {
  (@is_survey() and @calls.frames.is_empty()) or (@is_importing() and @context == 0)
}

// The helper does the work, and for that long it has what its kind of run shares with this one.
fn Checker.with_helper<T>(edit self, edit helper: Checker, work: fn(edit Checker) -> T) -> T {
  @trade_with(edit helper)
  result = work(edit helper)
  @trade_with(edit helper)
  result
}

// These are swapped because they're too large to copy, and the helper adds to them.
fn Checker.trade_with(edit self, edit helper: Checker) {
  match helper.purpose {
    :preview(_) => swap(edit @shared, edit helper.shared)
    :probe => {
      // Its orders are compared with this run's, so both have to number things alike.
      swap(edit @shared.table, edit helper.shared.table)
      swap(edit @shared.contexts, edit helper.shared.contexts)
    }
    :record => swap(edit @shared.table.bodies, edit helper.shared.table.bodies)
    :review => swap(edit @scenes, edit helper.scenes)
    :judge(_) | :survey(_) => panic("the main checker is no helper")
  }
}
