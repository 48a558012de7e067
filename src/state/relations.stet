// The relations that have been declared between tables. An edit may break one, and editing.stet
// checks them once a command's edits are made.
part of state

const max_relations = 64

// The gap replaces any that the pair had.
pub fn State.relate(edit self, lower: Name, upper: Name, gap: Fixed) {
  claim succeeds == (old self).can_relate(lower, upper)

  if lower == upper { fail Rejection(:bad, "a relation is between two tables") }
  @relations.put((lower, upper), gap)
  if @relations.size() > max_relations {
    fail Rejection(:full, "there are {max_relations} relations")
  }

  for name in [lower, upper] { _ = @table_named(name) }
}

pub fn State.unrelate(edit self, lower: Name, upper: Name) {
  claim if succeeds and (old self).keeps_relations() { @keeps_relations() }

  if not @relations.has((lower, upper)) {
    fail Rejection(:missing, "{lower} isn't related to {upper}")
  }

  @relations.remove((lower, upper))
}

fn State.relations_of(self, name: Name) -> List<(Name, Name)> {
  claim every pair in result {
    @relations.row(pair) is not none and (pair.0 == name or pair.1 == name)
  }

  claim every lower: Name {
    every upper: Name {
      if @relations.row((lower, upper)) is not none and (lower == name or upper == name) {
        result.has((lower, upper))
      }
    }
  }

  @relations.all().keys().filter(((lower, upper)) => lower == name or upper == name)
}

pub fn State.check_relation(self, lower: Name, upper: Name) {
  claim if succeeds { @keeps_relation(lower, upper) }
  claim if @keeps_relation_exactly(lower, upper) { succeeds }

  gap = @relations.get((lower, upper)) else panic("the tables are related")
  breach = relations.find_breach(@table_named(lower).grid, @table_named(upper).grid, gap)
  if breach is some((temperature, speed)) {
    fail Rejection(:relation, "{lower} {upper} at {fixed.text(temperature)} {fixed.text(speed)}")
  }
}

// ## Terms for claims

// Every relation is between two tables that exist, and holds at every temperature and speed.
pub spec fn State.keeps_relations(self) -> Bool {
  every lower: Name {
    every upper: Name { @keeps_relation(lower, upper) }
  }
}

pub spec fn State.keeps_relation(self, lower: Name, upper: Name) -> Bool {
  if @relations.row((lower, upper)) is some(gap) {
    @tables.row(lower) is some(low)
      and @tables.row(upper) is some(high)
      and relations.holds(low.grid, high.grid, gap)
  }
}

// The same before rounding.
pub spec fn State.keeps_relations_exactly(self) -> Bool {
  every lower: Name {
    every upper: Name { @keeps_relation_exactly(lower, upper) }
  }
}

pub spec fn State.keeps_relation_exactly(self, lower: Name, upper: Name) -> Bool {
  if @relations.row((lower, upper)) is some(gap) { @allows_relation(lower, upper, gap) }
}

pub spec fn State.has_relation(self, relation: Relation) -> Bool {
  @relations.row((relation.lower, relation.upper)) == relation.gap
}

pub spec fn State.is_unrelated(self, name: Name) -> Bool {
  every pair: (Name, Name) {
    if @relations.row(pair) is not none { pair.0 != name and pair.1 != name }
  }
}

pub spec fn State.can_relate(self, lower: Name, upper: Name) -> Bool {
  others = @relations.count_in(:all) - if @relations.row((lower, upper)) is none { 0 } else { 1 }
  lower != upper and others < 64 and @grid_of(lower) is not none and @grid_of(upper) is not none
}

pub spec fn State.allows_relation(self, lower: Name, upper: Name, gap: Fixed) -> Bool {
  have_gap(@grid_of(lower), @grid_of(upper), gap)
}

// Whether the table would keep all of its limits and relations with this grid.
pub spec fn State.allows_grid(self, name: Name, grid: Grid) -> Bool {
  table = @tables.row(name) else return false
  (every limit in table.limits { limit.holds_for(grid) }) and every pair: (Name, Name) {
    if @relations.row(pair) is some(gap) and (pair.0 == name or pair.1 == name) {
      lower = if pair.0 == name { some(grid) } else { @grid_of(pair.0) }
      upper = if pair.1 == name { some(grid) } else { @grid_of(pair.1) }
      have_gap(lower, upper, gap)
    }
  }
}

spec fn have_gap(lower: Grid?, upper: Grid?, gap: Fixed) -> Bool {
  lower is some(low) and upper is some(high) and relations.holds_exactly(low, high, gap)
}
