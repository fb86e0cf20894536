// Places `continue`, `break` and `return`.

part of placer

fn Placer.continue_expr(edit self, site: Site, values: [Node], here: Here) -> Expr {
  proved require @is_at(here) and here.takes(:continue(site, values), @variables)
  claim @leads_to(old self, here) and @has_expr(old self, :continue(site, values), result, here)

  proof continuing(
    here.past_list(values, @variables),
    scoping.kinds_of(values, @variables),
    @variables,
    @live.goals(),
  )
  @take_exit(:continue, site, here)
  :continue(Continue { site, values: @values(values, here) })
}

fn Placer.break_expr(edit self, site: Site, value: Node, here: Here) -> Expr {
  proved require @is_at(here) and here.takes(:break(site, value), @variables)
  claim @leads_to(old self, here) and @has_expr(old self, :break(site, value), result, here)

  proof breaking(
    here.past(value, @variables),
    scoping.kind_of(value, @variables) else :plain,
    @variables,
    @live.goals(),
  )
  @take_exit(:break, site, here)
  :break(Exit { site, value: @expr(value, here) })
}

fn Placer.return_expr(edit self, site: Site, value: Node, here: Here) -> Expr {
  proved require @is_at(here) and here.takes(:return(site, value), @variables)
  claim @leads_to(old self, here) and @has_expr(old self, :return(site, value), result, here)

  proof returning(here, @variables, @live.goals())
  @take_exit(:return, site, here)
  :return(Exit { site, value: @expr(value, here) })
}

// Needs just what's needed where the exit leads. A loan lasts until the exit, so what's lent here
// can't be released on the way, and has to be needed there too.
fn Placer.take_exit(edit self, way: Way, site: Site, here: Here) {
  proved require @is_at(here) and (way is :return or here.setting.round is not none)
  claim @leads_to(old self, here) and (@is_refused() or @live.goals().at(way) == @held())

  proof exit_is_admitted(here, way, @variables, @held(), @live.goals())
  if @jumps_out is not none { return }
  changes = @live.changes_to(way)
  is_lent = changes.any(variable => @loan_counts[variable] > 0)
  if is_lent { @jumps_out = site } else { @live.take_exit_with(way, changes) }
}
