// The checker follows some values that no variable of a script holds. It puts each in a made-up
// variable, so that branches, loops and changes treat it like any other value.
//
// The variable's name begins with a label in parentheses, as no name from syntax.py does. The label
// and the scope tell it from the other made-up ones. If its scope is a function's, it's forgotten
// with that function's own variables. Otherwise it lasts to the end of the run.
import ./syntax { Scope, Site, Variable }
import ./values { Keep }

// `context` numbers a chain of calls.
pub type MadeUp =
  | result(function: Scope)  // what it's going to return
  | yielded(function: Scope)  // a list of what a generator that's being tried out has yielded
  | left_order(function: Scope, number: Int)  // of one of the lists that a preview has reordered
  | delayed_argument(context: Int, call: Site, label: Text)  // of a generator or a `groupby`
  | bound_argument(context: Int, argument: Site, written: Text)  // of a `partial`
  | object(context: Int, call: Site)  // one that's seen to be made
  | own_object  // the `self` of whichever method is being run alone
  | any_list(Keep)  // that list in each object of the class that the run hasn't come to
  | watch(number: Int)  // follows a list that may have a kept order

// No script has this scope, so it's never left.
const whole_run = Scope { script: 0, id: -1 }

pub fn MadeUp.variable(self) -> Variable {
  (scope, name): (Scope, Text) = match self {
    :result(function) => (function, "(result)")
    :yielded(function) => (function, "(yielded)")
    :left_order(function, number) => (function, "(order {number})")
    :delayed_argument(context, call, label) =>
      (whole_run, "(delayed {context} {call.script} {call.id} {label})")
    :bound_argument(context, argument, written) =>
      (whole_run, "(bound {context} {argument.script} {argument.id}){written}")
    :object(context, call) => (whole_run, "(object {context} {call.script} {call.id})self")
    :own_object => (whole_run, "(own)self")
    :any_list(keep) => (keep.class, "(any {keep.name} {Int(keep.access)})")
    :watch(number) => (whole_run, "(watch {number})")
  }

  Variable { scope, name }
}

pub const own_object = MadeUp.own_object.variable()

pub fn is_made_up(variable: Variable) -> Bool { variable.name.starts_with("(") }

// What keys and reports call a variable. For a made-up one, that's what follows its label.
pub fn shown(variable: Variable) -> Str {
  if not is_made_up(variable) { return variable.name }
  variable.name.cut(')').1 else panic("a label is closed")
}
