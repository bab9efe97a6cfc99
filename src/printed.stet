// The maps that are already printed, and which of today's teams gets each.
//
// What a replace line does depends on which of its two teams the earlier report has. That's decided
// here, once, for the courses, the warnings and the closing lists alike.
import ./bibs { Bibs, Range }
import ./earlier { Rows, WrongReport }
import ./plan { Plan, Replacement, Replacements }

pub type PrintedMaps {
  pub readonly plan: read Plan,
  // The earlier report's rows, by the bibs that it gave them.
  pub readonly rows: Rows,
  takeovers: Replacements,
  // The lines whose late entry has maps of its own, and keeps them.
  passed_over: List<Replacement>,
}
  claim has_one_set_of_maps_per_line(@plan, @rows)
  claim every bib: Int {
    @takeovers.get(bib) == if @rows.has(bib) { none } else { @plan.replacements.get(bib) }
  }
  claim @takeovers.size + @passed_over.size == @plan.replacements.size

// They're either the withdrawn team's, or the late entry's own.
spec fn has_one_set_of_maps_per_line(plan: Plan, rows: Rows) -> Bool {
  every late, line in plan.replacements { rows.has(late) != rows.has(line.withdrawn) }
}

// Fails if the report has neither team of a replace line, or both.
pub fn PrintedMaps.new(plan: Plan, take rows: Rows) -> PrintedMaps {
  claim if succeeds {
    identical(result.plan, plan) and identical(result.rows, old rows)
  }

  var takeovers = Replacements(), passed_over = List<Replacement>()
  var missing = List<Replacement>(), doubled = List<Replacement>()
  for late, line in plan.replacements {
    invariant takeovers.size + passed_over.size + missing.size + doubled.size + _rest.size()
      == plan.replacements.size
    invariant every bib: Int {
      takeovers.has(bib)
        == (not _rest.has(bib)
          and not rows.has(bib)
          and plan.replacements.get(bib) is some(done)
          and rows.has(done.withdrawn))
    }

    invariant every bib, done in takeovers { plan.replacements.get(bib) == done }
    invariant if missing.is_empty() and doubled.is_empty() {
      every bib, done in plan.replacements {
        _rest.has(bib) or rows.has(bib) != rows.has(done.withdrawn)
      }
    }

    match (rows.has(line.withdrawn), rows.has(late)) {
      (true, false) => takeovers[late] = line
      (false, true) => passed_over.push(line)
      (false, false) => missing.push(line)
      (true, true) => doubled.push(line)
    }
  }

  if missing.min_by(line => line.withdrawn) is some(Replacement { withdrawn, late }) {
    fail WrongReport { message: "it has no team {withdrawn} for {late} to take over" }
  }

  if doubled.min_by(line => line.late) is some(Replacement { withdrawn, late }) {
    fail WrongReport { message: "team {late} already has courses, so it can't replace {withdrawn}" }
  }

  PrintedMaps { plan, rows, takeovers, passed_over }
}

// Returns the bib under which the earlier report has a team's maps, if it has them at all.
pub fn PrintedMaps.bib_on_maps(self, bib: Int) -> Int { @takeovers.get(bib)?.withdrawn else bib }

pub proof fn no_maps_go_to_two_teams(maps: PrintedMaps, bib: Int, rival: Int) {
  require maps.plan.replaces_soundly()
  require maps.plan.bibs.includes(bib), maps.plan.bibs.includes(rival), bib != rival
  claim maps.bib_on_maps(bib) != maps.bib_on_maps(rival)
}

// Names each replace line that's passed over. The report can't tell whether the late entry's
// courses came from an earlier takeover, or differ from the withdrawn team's maps.
pub fn PrintedMaps.warnings(self) -> List<Text> {
  // Every line that gets no Replaced line gets a warning.
  claim result.size + @takeovers.size == @plan.replacements.size

  @passed_over.sorted_by(line => line.withdrawn).map(line => {
    "team {line.late} already has courses, "
      + "so it keeps them and takes nothing from {line.withdrawn} in this run"
  })
}

// Returns the end of the report, which says which maps to print, to pull and to hand over.
pub fn PrintedMaps.summary(self) -> Text {
  replaced = @takeovers.values().sorted_by(line => line.withdrawn)
  unlisted = Set.of(replaced.flat_map(line => [line.withdrawn, line.late]))
  var kept = Bibs([]), new = Bibs([]), withdrawn = Bibs([])
  for team in 0..@plan.teams() {
    bib = @plan.bibs.at(team)
    if unlisted.has(bib) { continue }
    edit list = if @rows.has(bib) { kept } else { new }
    list.add(Range { first: bib, last: bib })
  }

  for bib, _ in @rows {
    if not @plan.bibs.has(bib) and not unlisted.has(bib) {
      withdrawn.add(Range { first: bib, last: bib })
    }
  }

  "\nKept: {kept.spelled()}\nNew: {new.spelled()}\nWithdrawn: {withdrawn.spelled()}\n"
    + replaced.map(line => "Replaced: {line.withdrawn} with {line.late}\n").join("")
}
