// Taking the annotations off trees that were annotated or edited by hand.
import ownership {
  Argument, Block, Expr, Function, Name, Site, format, parse, place, verify, without_annotations,
}
import ./helpers { one_line }
import ./random_trees { Sort, random_function, usable_seeds }

// A safe tree once it's placed afresh, on one line, or why it can't be.
fn placed_again(text: Str) -> Text {
  function = parse(text)
  verify(function)
  annotated = place(without_annotations(function)) catch e { return "{e}" }
  one_line(annotated)
}

test "a temporary that's used by name never turns into another variable" {
  expect placed_again(`fn(&t) { match &f() as t { a => { move t } } }`)
    == "site 39: 't' is a temporary, so it needs a 'let' to be used without annotations"
  expect placed_again(`fn(&t) { g(&f() as t, copy t) [release t] }`)
    == "site 27: 't' is a temporary, so it needs a 'let' to be used without annotations"
  expect placed_again(`fn() { g(&f() as t, &t) [release t] }`)
    == "site 21: 't' is a temporary, so it needs a 'let' to be used without annotations"
}

test "a temporary may share its name with a variable that's used elsewhere" {
  expect placed_again(`fn(t) { h(g(&t, &f(&t) as t) [release t], move t) }`)
    == `fn(t) { h(g(&t, &f(&t) as t1) [release t1], move t) }`
  expect placed_again(`fn() { g(&f() as t, { let t = h(); move t }) [release t] }`)
    == `fn() { g(&f() as t1, { let t = h(); move t }) [release t1] }`
}

fn stripped(text: Str) -> Text {
  bare = without_annotations(parse(text)) catch e { return "{e}" }
  one_line(bare)
}

test "loops and exits lose their annotations, and a loop's variable may hide a temporary" {
  expect stripped(`fn(x) { loop (x = copy x) { release x^1; break return continue(move x) } }`)
    == `fn(x) { loop (x = x) { break return continue(x) } }`
  expect stripped(`fn() { g(&f() as t, loop (t = h()) { move t }) [release t] }`)
    == `fn() { g(&f(), loop (t = h()) { t }) }`

  inside = each(
    `loop (t = h(), u = copy t) { move t }`,
    `loop () { continue(copy t) }`,
    `loop () { break copy t }`,
    `h(loop (t = h()) { move t }, return copy t)`,
  )

  expect stripped("fn() \{ g(&f() as t, {inside}) }").contains("'t' is a temporary")
}

data Declaration { name: Name, is_temporary: Bool = false }

// What each use of a variable means, by its site, in the order of the tree. A release isn't a use.
type Meanings { open: List<Declaration>, of_use: Map<Site, Declaration?> = Map() }

fn meanings(function: Function) -> Map<Site, Declaration?> {
  open = function.parameters.map(parameter => Declaration { name: parameter.name })
  var found = Meanings { open }
  found.block(function.body)
  found.of_use
}

fn Meanings.block(edit self, block: Block) {
  outer = @open.size
  for statement in block.statements {
    :bind(name, value) = statement else continue
    @expr(value)
    @open.push(Declaration { name })
  }

  @expr(block.result)
  @open.truncate(outer)
}

fn Meanings.expr(edit self, expr: Expr) {
  outer = @open.size
  match expr {
    :variable(name) | :moved(name) | :copied(name) =>
      @of_use[name.site] = @open.last_where(declared => declared.name.text == name.text)
    :block(block) => @block(block)
    :call(call) => for argument in call.arguments { @argument(argument) }
    :branch(branch) => {
      @argument(branch.subject)
      for arm in branch.arms { @block(arm.body) }
    }
    :loop(looped) => {
      for variable in looped.variables { @expr(variable.first) }
      for variable in looped.variables { @open.push(Declaration { name: variable.name }) }
      @block(looped.body)
    }
    :continue(next) => for value in next.values { @expr(value) }
    :break(exit) | :return(exit) => @expr(exit.value)
  }

  @open.truncate(outer)
}

fn Meanings.argument(edit self, argument: Argument) {
  match argument {
    :consume(value) | :borrow(value) => @expr(value)
    :borrow_as(value, name) => {
      @expr(value)
      @open.push(Declaration { name, is_temporary: true })
    }
  }
}

// A placed tree whose temporaries are spelled like its variables, so that each may hide the other.
fn with_clashing_names(seed: Int, sort: Sort) -> Function {
  bare = random_function(seed, sort: sort)
  var text = format(place(bare))
  for number in 1..10 {
    if format(bare).contains("t{number}") { continue }  // That's a variable.
    text = text.replace("t{number}", ["a", "b", "c"][(seed + number) % 3])
  }

  parse(text)
}

test "every use keeps its meaning, or else the first use of a temporary is reported" {
  sort = each(Sort.all)
  var kept = 0, refused = 0
  for seed in usable_seeds(2000, sort) {
    function = with_clashing_names(seed, sort)
    before = meanings(function)
    again = place(without_annotations(function)) catch e {
      first = before.keys().first_where(site => before[site]?.is_temporary == true)
      expect first is some(site) and "{e}".starts_with("site {site}: ")
      refused += 1
      continue
    }

    expect meanings(again) == before
    if format(function).contains(" as ") { kept += 1 }
  }

  expect kept > 200 and refused > 200
}
