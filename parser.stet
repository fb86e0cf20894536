// Reads a tree from the notation that README.md describes. Each site is a byte offset in the text.

import scan
import ./printer { keywords, word_bytes }
import ./tree {
  Argument, Arm, Block, Branch, Call, Continue, Exit, Expr, Function, Hiders, Kind, Loop,
  LoopVariable, Name, Parameter, Statement,
}

pub fn parse(text: Str, depth_limit: Size) -> Function {
  var input = scan.new(text, scan.Comments { line: "//" })
  if not input.eat_keyword("fn", word_bytes) { fail input.error("expected 'fn'") }

  var parameters = List<Parameter>()
  input.expect_token("(")
  while has_next_item(edit input, parameters.size, ")") {
    parameters.push(parse_parameter(edit input))
  }

  body = parse_block(edit input, depth_limit)
  input.expect_end()
  Function { parameters, body }
}

// Consumes either the end of a list, or the comma that's due before its next item.
fn has_next_item(edit input: scan.Scanner, items_read: Size, closer: Str) -> Bool {
  if input.eat_token(closer) { return false }
  if items_read > 0 and not input.eat_token(",") { fail input.error("expected ',' or '{closer}'") }
  true
}

fn next_site(edit input: scan.Scanner) -> Size {
  _ = input.skip_to_token()
  input.offset()
}

fn parse_name(edit input: scan.Scanner) -> Name {
  site = next_site(edit input)
  if not input.eat("'") {
    word = input.eat_word(word_bytes)
    if word.is_empty() or keywords.has(word) { fail input.error_at(site, "expected a name") }
    return Name { text: word, site }
  }

  var text = ""
  loop {
    text.add(input.eat_until('\''))
    if not input.eat("'") { fail input.error_at(site, "this quote isn't closed") }
    if not input.eat("'") { return Name { text, site } }
    text.add("'")
  }
}

fn parse_kind(edit input: scan.Scanner) -> Kind {
  if not input.eat_token(":") { return :copyable }
  site = next_site(edit input)
  Kind.from_name(input.eat_word(word_bytes))
    else fail input.error_at(site, "expected 'plain', 'copyable' or 'uncopyable'")
}

fn parse_parameter(edit input: scan.Scanner) -> Parameter {
  is_borrowed = input.eat_token("&")
  name = parse_name(edit input)
  Parameter {
    name,
    mode: if is_borrowed { :borrow } else { :consume },
    kind: parse_kind(edit input),
  }
}

// `room` is how many more expressions may be nested here.
// allow(may-not-terminate): each cycle goes through parse_expr, which uses up some room.
fn parse_block(edit input: scan.Scanner, room: Size) -> Block {
  input.expect_token("\{")
  var statements = List<Statement>()
  while parse_statement(edit input, room) is some(statement) {
    statements.push(statement)
    input.expect_token(";")
  }

  result = parse_expr(edit input, room)
  input.expect_token("}")
  Block { statements, result }
}

fn parse_statement(edit input: scan.Scanner, room: Size) -> Statement? {
  if input.eat_keyword("release", word_bytes) { return parse_release(edit input) }
  if not input.eat_keyword("let", word_bytes) { return none }
  name = parse_name(edit input)
  input.expect_token("=")
  :bind(name, parse_expr(edit input, room))
}

fn parse_release(edit input: scan.Scanner) -> Statement {
  name = parse_name(edit input)
  if not input.eat_token("^") { return :release(name) }
  site = next_site(edit input)
  hiders = Hiders.of(input.eat_word(word_bytes).to_int() else 0)
    else fail input.error_at(site, "expected how many variables hide this one")
  :release_hidden(name, hiders)
}

fn parse_expr(edit input: scan.Scanner, room: Size) -> Expr {
  site = next_site(edit input)
  if room == 0 {
    fail input.error("expressions are nested deeper than depth_limit")
  }

  if input.peek_byte() == '{' { return :block(parse_block(edit input, room - 1)) }
  if input.eat_keyword("move", word_bytes) { return :moved(parse_name(edit input)) }
  if input.eat_keyword("copy", word_bytes) { return :copied(parse_name(edit input)) }
  if input.eat_keyword("match", word_bytes) {
    return :branch(parse_branch(edit input, site, room - 1))
  }

  if input.eat_keyword("loop", word_bytes) { return parse_loop(edit input, site, room - 1) }
  if input.eat_keyword("continue", word_bytes) { return parse_continue(edit input, site, room - 1) }
  if input.eat_keyword("break", word_bytes) {
    return :break(parse_exit(edit input, site, room - 1))
  }

  if input.eat_keyword("return", word_bytes) {
    return :return(parse_exit(edit input, site, room - 1))
  }

  name = parse_name(edit input)
  if input.eat_token("(") { :call(parse_call(edit input, name, room - 1)) } else { :variable(name) }
}

fn parse_call(edit input: scan.Scanner, take operation: Name, room: Size) -> Call {
  var arguments = List<Argument>(), releases = List<Name>()
  while has_next_item(edit input, arguments.size, ")") {
    arguments.push(parse_argument(edit input, room))
  }

  kind = parse_kind(edit input)
  if input.eat_token("[") {
    if not input.eat_keyword("release", word_bytes) { fail input.error("expected 'release'") }
    while has_next_item(edit input, releases.size, "]") { releases.push(parse_name(edit input)) }
  }

  Call { operation, kind, arguments, releases }
}

fn parse_argument(edit input: scan.Scanner, room: Size) -> Argument {
  is_borrowed = input.eat_token("&")
  value = parse_expr(edit input, room)
  if not is_borrowed { return :consume(value) }
  if input.eat_keyword("as", word_bytes) { return :borrow_as(value, parse_name(edit input)) }
  :borrow(value)
}

fn parse_branch(edit input: scan.Scanner, site: Size, room: Size) -> Branch {
  subject = parse_argument(edit input, room)
  var arms = List<Arm>()
  input.expect_token("\{")
  while not input.eat_token("}") {
    label = parse_name(edit input).text
    input.expect_token("=>")
    arms.push(Arm { label, body: parse_block(edit input, room) })
  }

  Branch { site, subject, arms }
}

fn parse_loop(edit input: scan.Scanner, site: Size, room: Size) -> Expr {
  var variables = List<LoopVariable>()
  input.expect_token("(")
  while has_next_item(edit input, variables.size, ")") {
    name = parse_name(edit input)
    input.expect_token("=")
    variables.push(LoopVariable { name, first: parse_expr(edit input, room) })
  }

  :loop(Loop { site, variables, body: parse_block(edit input, room) })
}

fn parse_continue(edit input: scan.Scanner, site: Size, room: Size) -> Expr {
  var values = List<Expr>()
  input.expect_token("(")
  while has_next_item(edit input, values.size, ")") { values.push(parse_expr(edit input, room)) }
  :continue(Continue { site, values })
}

fn parse_exit(edit input: scan.Scanner, site: Size, room: Size) -> Exit {
  Exit { site, value: parse_expr(edit input, room) }
}
