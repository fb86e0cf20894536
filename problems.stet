// What can be wrong with a tree. Each type has a `describe`, whose closure puts a site into the
// caller's own words, such as a line and a column.

import ./tree { Hiders, Kind, Name, Site }

// The tree can't be worked on at all.
pub type Malformed =
  | unknown_variable(Name)
  | nothing_hidden(Name, Hiders)
  | duplicate_parameter(Name)
  | already_annotated(Name)  // Only `place` minds, as it would have to overrule the annotation.
  | temporary_used(Name)     // Only `without_annotations` minds, as it drops the temporary's name.
  | no_arms(branch: Site)
  | mixed_arms(branch: Site)  // Its result would need a release on some paths and not on others.
  | mixed_results(Site)       // The same, for a loop or a function. It's the first that differs.
  | duplicate_loop_variable(Name)
  | outside_loop(exit: Site)
  | jumps_out(exit: Site)  // Past an earlier argument or value, which it would have to release.
  | no_value(Site)         // It never yields, and its value is needed.
  | wrong_count(continued_at: Site, wanted: Size, given: Size)
  | wrong_kind(continued_at: Site, index: Size, wanted: Kind, given: Kind)

// An uncopyable value is consumed while it's still needed. `needed_at` is its next use on some
// path, which may be a loan that's still open, or else the declaration of a parameter that's only
// borrowed. If that path goes through a `continue`, it may be the first use again.
pub data Conflict { consumed: Name, needed_at: Site, is_in_later_round: Bool = false }

// One for each copy that would be needed, in the order of the tree.
pub data Conflicts { all: List<Conflict> }

// The annotations are wrong. A Name is the mention that's at fault, unless a comment says
// otherwise.
pub type Violation =
  | already_given_up(name: Name, given_up_at: Site)
  | still_borrowed(name: Name, borrowed_at: Site)
  | leaked(Name)                                                            // Its declaration.
  | unbalanced(name: Name, branch: Site, given_up_in: Text, kept_in: Text)  // Its declaration.
  // These two also have its declaration. The sites are a loop's ways out, or its `continue`.
  | unbalanced_exits(name: Name, given_up_by: Site, kept_by: Site)
  | missing_in_next_round(name: Name, continued_at: Site)
  | leaked_temporary(Site)
  | uncopyable_copied(Name)
  | unmarked(Name)
  | not_owned(Name)

pub fn Malformed.describe(self, locate: fn(Site) -> Text) -> Text {
  match self {
    :unknown_variable(name) => "{locate(name.site)}: there's no variable '{name.text}' here"
    :nothing_hidden(name, hiders) =>
      "{locate(name.site)}: there's no variable '{name.text}'^{hiders} hidden here"
    :duplicate_parameter(name) => "{locate(name.site)}: two parameters are called '{name.text}'"
    :already_annotated(name) => "{locate(name.site)}: '{name.text}' is already annotated"
    :temporary_used(name) => "{locate(name.site)}: '{name.text}' is a temporary, "
      + "so it needs a 'let' to be used without annotations"
    :no_arms(branch) => "{locate(branch)}: this branch has no arms"
    :mixed_arms(branch) => "{locate(branch)}: one arm's result is plain, and another's is owned"
    :mixed_results(site) =>
      "{locate(site)}: of this result and an earlier one, " + "one is plain and the other is owned"
    :duplicate_loop_variable(name) =>
      "{locate(name.site)}: two of this loop's variables are called '{name.text}'"
    :outside_loop(exit) => "{locate(exit)}: this exit isn't inside a loop"
    :jumps_out(exit) =>
      "{locate(exit)}: this exit would leave behind an earlier argument or value, "
        + "which can't be released here"
    :no_value(site) => "{locate(site)}: a value is needed here, but this never yields one"
    :wrong_count(site, wanted, given) =>
      "{locate(site)}: this needs {wanted.with_noun("value", "values")}, but has {given}"
    :wrong_kind(site, index, wanted, given) =>
      "{locate(site)}: value {Int(index) + 1} is {given.name}, but its variable is {wanted.name}"
  }
}

pub fn Conflict.describe(self, locate: fn(Site) -> Text) -> Text {
  "{locate(@consumed.site)}: '{@consumed.text}' can't be copied, "
    + "but it's consumed here and still needed at {locate(@needed_at)}"
    + if @is_in_later_round { " in a later round" } else { "" }
}

// Each conflict gets a line.
pub fn Conflicts.describe(self, locate: fn(Site) -> Text) -> Text {
  @all.map(conflict => conflict.describe(locate)).join("\n")
}

pub fn Violation.describe(self, locate: fn(Site) -> Text) -> Text {
  match self {
    :already_given_up(name, given_up_at) =>
      "{locate(name.site)}: '{name.text}' was already moved or released at {locate(given_up_at)}"
    :still_borrowed(name, borrowed_at) =>
      "{locate(name.site)}: '{name.text}' is given up while it's borrowed at {locate(borrowed_at)}"
    :leaked(name) => "{locate(name.site)}: '{name.text}' is never moved or released"
    :unbalanced(name, branch, given_up_in, kept_in) =>
      "{locate(branch)}: '{name.text}' is given up in arm '{given_up_in}' but not in '{kept_in}'"
    :unbalanced_exits(name, given_up_by, kept_by) =>
      "{locate(given_up_by)}: '{name.text}' is given up on this way out of the loop, "
        + "but not on the one at {locate(kept_by)}"
    :missing_in_next_round(name, continued_at) =>
      "{locate(continued_at)}: '{name.text}' has been given up, so the next round is without it"
    :leaked_temporary(site) => "{locate(site)}: this temporary needs a name, to be released by"
    :uncopyable_copied(name) => "{locate(name.site)}: '{name.text}' can't be copied"
    :unmarked(name) => "{locate(name.site)}: '{name.text}' is consumed without a move or a copy"
    :not_owned(name) => "{locate(name.site)}: '{name.text}' is plain, so it can't be given up"
  }
}

fn numbered(site: Site) -> Text { "site {site}" }

Malformed is Shown {
  fn text(self) -> Text { @describe(numbered) }
}

Conflicts is Shown {
  fn text(self) -> Text { @describe(numbered) }
}

Violation is Shown {
  fn text(self) -> Text { @describe(numbered) }
}
