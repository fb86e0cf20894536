// Writes a tree in the notation that README.md describes.

import ./tree { Argument, Block, Branch, Call, Expr, Function, Kind, Loop, Name, Parameter }

pub const word_bytes = ascii_set_where(c => c is 'a'..='z' | 'A'..='Z' | '0'..='9' | '_')

pub const keywords: List<Text> = [
  "as", "break", "continue", "copy", "fn", "let", "loop", "match", "move", "release", "return",
]

// Deeper lines are indented no further. Otherwise the text of a long else-if chain would grow with
// the square of its length.
const deepest_indent = 32

type Printer { out: Text = "", depth: Int = 0 }

pub fn format(function: Function) -> Text {
  var printer = Printer {}
  printer.out.add("fn({function.parameters.map(parameter_text).join(", ")}) ")
  printer.block(function.body)
  printer.out
}

fn parameter_text(parameter: Parameter) -> Text {
  prefix = if parameter.mode is :borrow { "&" } else { "" }
  "{prefix}{spelled(parameter.name.text)}{kind_suffix(parameter.kind)}"
}

fn kind_suffix(kind: Kind) -> Text {
  if kind is :copyable { "" } else { ": {kind.name}" }
}

// A name that wouldn't read back as a word is put in quotes, with any quotes of its own doubled.
fn spelled(name: Str) -> Text {
  is_word = not name.is_empty() and name.bytes.all(byte => word_bytes.has(byte))
  if is_word and not keywords.has(name) { name } else { "'{name.replace("'", "''")}'" }
}

fn Printer.new_line(edit self) { @out.add("\n{"  ".repeat(min(@depth, deepest_indent))}") }

fn Printer.block(edit self, block: Block) {
  if block.statements.is_empty() and block.result is not :block(_) | :branch(_) | :loop(_) {
    @out.add("\{ ")
    @expr(block.result)
    @out.add(" }")
    return
  }

  @out.add("\{")
  @depth += 1
  for statement in block.statements {
    @new_line()
    match statement {
      :bind(name, value) => {
        @out.add("let {spelled(name.text)} = ")
        @expr(value)
      }
      :release(name) => @out.add("release {spelled(name.text)}")
      :release_hidden(name, hiders) => @out.add("release {spelled(name.text)}^{hiders}")
    }

    @out.add(";")
  }

  @new_line()
  @expr(block.result)
  @depth -= 1
  @new_line()
  @out.add("}")
}

fn Printer.expr(edit self, expr: Expr) {
  match expr {
    :variable(name) => @out.add(spelled(name.text))
    :moved(name) => @out.add("move {spelled(name.text)}")
    :copied(name) => @out.add("copy {spelled(name.text)}")
    :call(call) => @call(call)
    :block(block) => @block(block)
    :branch(branch) => @branch(branch)
    :loop(looped) => @looped(looped)
    :continue(next) => @continue_expr(next.values)
    :break(exit) => @exit("break ", exit.value)
    :return(exit) => @exit("return ", exit.value)
  }
}

fn Printer.call(edit self, call: Call) {
  @out.add("{spelled(call.operation.text)}(")
  for index, argument in call.arguments {
    if index > 0 { @out.add(", ") }
    @argument(argument)
  }

  @out.add("){kind_suffix(call.kind)}")
  if not call.releases.is_empty() {
    @out.add(" [release {call.releases.map(name => spelled(name.text)).join(", ")}]")
  }
}

fn Printer.argument(edit self, argument: Argument) {
  if argument is not :consume(_) { @out.add("&") }
  match argument {
    :consume(value) | :borrow(value) => @expr(value)
    :borrow_as(value, name) => {
      @expr(value)
      @out.add(" as {spelled(name.text)}")
    }
  }
}

fn Printer.branch(edit self, branch: Branch) {
  @out.add("match ")
  @argument(branch.subject)
  @out.add(" \{")
  @depth += 1
  for arm in branch.arms {
    @new_line()
    @out.add("{spelled(arm.label)} => ")
    @block(arm.body)
  }

  @depth -= 1
  @new_line()
  @out.add("}")
}

fn Printer.looped(edit self, looped: Loop) {
  @out.add("loop (")
  for index, variable in looped.variables {
    if index > 0 { @out.add(", ") }
    @out.add("{spelled(variable.name.text)} = ")
    @expr(variable.first)
  }

  @out.add(") ")
  @block(looped.body)
}

fn Printer.continue_expr(edit self, values: [Expr]) {
  @out.add("continue(")
  for index, value in values {
    if index > 0 { @out.add(", ") }
    @expr(value)
  }

  @out.add(")")
}

fn Printer.exit(edit self, keyword: Str, value: Expr) {
  @out.add(keyword)
  @expr(value)
}
