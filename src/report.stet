// What the profiler found, and how it's shown.
import json { Json }
import unicode
import ./episodes { Episode }
import ./fairness
import ./lines { Positive }
import ./processor { unassigned_name, unexplained_name }
import ./profile { MarkerCounts, Profile, Unassigned, unassigned_sum }
import ./ranking { Others, Row, is_biggest_first, others_energy, rows_sum }
import ./samples { Energy, Instrument }
import ./trace { Ticks }

data Unexplained { energy: Energy, episode_count: Int, worst: List<EpisodeRow> }

data EpisodeRow {
  routine: Text,
  energy: Energy,
  from_tick: Ticks,
  to_tick: Ticks,
  first_sample: Int,
  // An Int can't hold the largest reading, if its second is one tick of the fastest clock.
  excess_ua: u64,
}

fn EpisodeRow.new(episode: Episode, found: Profile) -> EpisodeRow {
  cpu = found.processor
  ticks = episode.to_tick - episode.from_tick
  EpisodeRow {
    routine: cpu.routines.items[cpu.paths[episode.path].routine].name,
    energy: episode.energy,
    from_tick: episode.from_tick,
    to_tick: episode.to_tick,
    first_sample: episode.first_sample,
    excess_ua: u64(
      i128(episode.energy) * found.clock_hz / (i128(ticks) * found.instrument.supply_mv * 1000)
    ),
  }
}

pub type Report {
  pub readonly instrument: Instrument,
  clock_hz: Positive = 1,  // The JSON skips this, so it has to have a default.
  pub readonly sample_count: Int,
  pub readonly measured: Energy,
  markers: MarkerCounts,
  routines: List<Row>,
  other_routines: Others?,  // only if --top leaves out some energy
  causes: List<Row>,
  other_causes: Others?,  // likewise
  unassigned: List<Unassigned>,
  unexplained: Unexplained?,  // only with --max-excess
}
  claim rows_sum(@routines)
      + others_energy(@other_routines)
      + @unexplained_energy()
      + unassigned_sum(@unassigned)
    == @measured
  claim rows_sum(@causes)
      + others_energy(@other_causes)
      + @unexplained_energy()
      + unassigned_sum(@unassigned)
    == @measured
  claim is_biggest_first(@routines) and is_biggest_first(@causes)

pub spec fn Report.unexplained_energy(self) -> Int { @unexplained?.energy else 0 }

// What each ranking adds up to. All the rest is shown as unexplained or unassigned.
pub spec fn Report.charged(self) -> Int { rows_sum(@routines) + others_energy(@other_routines) }

// Whether each row of both rankings is one routine's or one cause's, and has what that owes.
pub spec fn Report.is_fair(self, found: Profile) -> Bool {
  cpu = found.processor
  (every row in @routines {
    any routine in 0..cpu.routines.items.size {
      row.shows_routine(routine, cpu, found.accounts)
        and fairness.is_fair_to_routine(row.cost, routine, found)
    }
  })
    and every row in @causes {
      any cause in 0..cpu.causes.items.size {
        row.shows_cause(cause, cpu, found.accounts)
          and fairness.is_fair_to_cause(row.cost, cause, found)
      }
    }
}

// Whether it shows the first rows of these two full rankings.
pub spec fn Report.is_top_of(self, routines: [Row], causes: [Row], top: Positive?) -> Bool {
  ranking.is_top_of(routines, top, @routines, @other_routines)
    and ranking.is_top_of(causes, top, @causes, @other_causes)
}

pub fn Report.new(found: Profile, top: Positive?) -> Report {
  proved require found.is_fair()
  proved require found.max_excess is not none or found.unexplained.energy == 0
  proved require found.accounts.total + found.unexplained.energy + unassigned_sum(found.unassigned)
    == found.measured
  claim result.measured == found.measured and result.instrument == found.instrument
  claim result.sample_count == found.sample_count and result.charged() == found.accounts.total
  claim result.is_fair(found) and result.unexplained_energy() == found.unexplained.energy
  claim result.is_top_of(
    ranking.routines(found.processor, found.accounts),
    ranking.causes(found.processor, found.accounts),
    top,
  )

  proof fairness.every_row_is_fair(found)
  var routines = ranking.routines(found.processor, found.accounts)
  var causes = ranking.causes(found.processor, found.accounts)
  other_routines = ranking.keep_top(edit routines, top)
  other_causes = ranking.keep_top(edit causes, top)
  Report {
    instrument: found.instrument,
    clock_hz: found.clock_hz,
    sample_count: found.sample_count,
    measured: found.measured,
    markers: found.markers,
    routines,
    other_routines,
    causes,
    other_causes,
    unassigned: found.unassigned,
    unexplained: found.max_excess.map(_ => Unexplained {
      energy: found.unexplained.energy,
      episode_count: found.unexplained.count,
      worst: found.unexplained.worst.map(episode => EpisodeRow(episode, found)),
    }),
  }
}

Report is Json { skip clock_hz }

// Every energy is exact, in picojoules.
pub fn Report.json(self) -> Text { json.pretty(json.encode(self)) + "\n" }

pub fn Report.text(self) -> Text {
  var sections: List<Text> = [
    @summary(),
    @ranking_table("routine", ["with callees", "calls"], @routines, @other_routines),
    @ranking_table("wakeup cause", ["wakeups"], @causes, @other_causes),
  ]
  if not @unassigned.is_empty() { sections.push(@unassigned_table()) }
  if @unexplained is some(found) and found.episode_count > 0 {
    sections.push(@unexplained_table(found))
  }

  sections.join("\n")
}

fn Report.summary(self) -> Text {
  "Measured {rounded(@measured)} over {@seconds(@sample_count)}, "
    + "at {@instrument.rate_hz.with_commas()} Hz and {@instrument.supply_mv.with_commas()} mV.\n"
    + "Markers: {@markers.shared} shared, {@markers.only_in_samples} only in the samples, "
    + "{@markers.only_in_trace} only in the trace.\n"
}

fn Report.ranking_table(
  self,
  title: Str,
  last_headings: [Text],
  rows: [Row],
  others: Others?,
) -> Text {
  var headings: List<Text> = [title, "energy (pJ)", "share", "own code", "devices on", "idle tails"]
  headings.extend(last_headings)

  var lines: List<List<Text>> = [headings]
  for row in rows {
    var cells = @first_cells(row.name, row.cost.total())
    for part in [row.cost.code, row.cost.device_on, row.cost.idle_tail] {
      cells.push(if part == 0 { "-" } else { rounded(part) })
    }

    if row.with_callees is some(energy) { cells.push(rounded(energy)) }
    cells.push(if row.count == 0 { "-" } else { row.count.with_commas() })
    lines.push(cells)
  }

  if others is some(rest) { lines.push(@more_cells(rest.row_count, rest.energy)) }
  if @unexplained is some(found) { lines.push(@first_cells(unexplained_name, found.energy)) }
  lines.push(@first_cells(unassigned_name, @unassigned.sum(each => each.energy)))
  lines.push(@first_cells("total", @measured))
  format_table(lines)
}

fn Report.unassigned_table(self) -> Text {
  var lines: List<List<Text>> = [["unassigned", "energy (pJ)", "share", "samples", "first at"]]
  for each in @unassigned {
    lines.push(
      @first_cells(each.reason.description, each.energy)
        + [each.sample_count.with_commas(), @seconds(each.first_sample)]
    )
  }

  format_table(lines)
}

fn Report.unexplained_table(self, found: Unexplained) -> Text {
  var lines: List<List<Text>> = [
    ["unexplained", "energy (pJ)", "share", "excess (µA)", "from tick", "lasts", "first at"],
  ]
  for each in found.worst {
    lines.push(
      @first_cells(each.routine, each.energy) + [
        "{each.excess_ua}".with_commas(),
        "{each.from_tick}",
        seconds_of(each.to_tick - each.from_tick, @clock_hz),
        @seconds(each.first_sample),
      ]
    )
  }

  others = found.episode_count - found.worst.size
  if others > 0 {
    lines.push(@more_cells(others, found.energy - found.worst.sum(each => each.energy)))
  }

  format_table(lines)
}

// The energy is exact in this column, so that a reader can add it up.
fn Report.first_cells(self, name: Str, energy: Energy) -> List<Text> {
  share = if @measured == 0 { "-" } else { "{(100.0 * F64(energy) / F64(@measured)).to_fixed(1)}%" }
  [name, energy.with_commas(), share]
}

// One row for all those that a table doesn't list.
fn Report.more_cells(self, count: Int, energy: Energy) -> List<Text> {
  @first_cells("({count.with_commas()} more)", energy)
}

fn Report.seconds(self, sample_count: Int) -> Text { seconds_of(sample_count, @instrument.rate_hz) }

fn seconds_of(periods: Int, hz: Positive) -> Text { "{(F64(periods) / F64(hz)).to_fixed(3)} s" }

// A name on the left, and numbers on the right.
fn format_table(lines: [List<Text>]) -> Text {
  alignments =
    List.filled_by(lines[0].size, at => if at == 0 { unicode.Align.left } else { :right })
  unicode.format_table(lines, alignments)
}

const units: [Str] = ["pJ", "nJ", "µJ", "mJ", "J", "kJ", "MJ"]

// Shows an energy to three digits.
fn rounded(energy: Energy) -> Text {
  if energy < 1000 { return "{energy} pJ" }

  var amount = F64(energy), unit = 0
  while amount >= 999.5 {
    amount /= 1000.0
    unit += 1
  }

  places = if amount >= 99.95 { 0 } else if amount >= 9.995 { 1 } else { 2 }
  "{amount.to_fixed(places)} {units[unit]}"
}

test rounded {
  0               => "0 pJ"
  999             => "999 pJ"
  1000            => "1.00 nJ"
  9_996_000       => "10.0 µJ"
  123_456_789_000 => "123 mJ"
  999_600_000_000 => "1.00 J"
  Int.max_value() => "9.22 MJ"
}
