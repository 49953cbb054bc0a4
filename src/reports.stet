// All that a run found out, and the sentences that say it.
import ./assignments { Assignment }
import ./leaks { Leak }
import ./optics { Optics }
import ./planning
import ./settings { Percent, Settings }
import ./signals { Signal, Signals }

// `preface` has the lines that say which dyes were picked, if there was a choice.
pub type Report {
  pub readonly optics: Optics,
  pub readonly settings: Settings,
  pub readonly signals: Signals,
  pub readonly assignment: Assignment,
  pub readonly leaks: List<Leak>,
  pub readonly warnings: List<Text>,
  pub readonly preface: List<Text> = [],
}

pub fn Report.new(take optics: Optics, settings: Settings) -> Report {
  claim identical(result.optics, old optics)
  claim result.settings == settings
  claim result.signals.are_estimates_of(result.optics)
  claim result.assignment == planning.plan(result.signals, settings).assignment
  claim planning.is_allowed(result.assignment, result.signals, settings)
  claim result.leaks == leaks.find(result.signals, result.assignment, settings)
  claim result.warnings.starts_with(result.optics.warnings())

  // There's one more warning exactly if the search was cut short.
  claim result.warnings.size - result.optics.warnings().size
    == if planning.plan(result.signals, settings).is_best { 0 } else { 1 }

  estimates = Signals.estimate(optics)
  planning.Plan { assignment, is_best, .. } = planning.plan(estimates, settings)
  found = leaks.find(estimates, assignment, settings)
  var warnings = optics.warnings()
  if not is_best {
    warnings.push(
      "There were too many ways to assign these dyes to try them all. Another may leak less."
    )
  }

  Report { optics, settings, signals: estimates, assignment, leaks: found, warnings }
}

pub fn Report.add_choice(edit self, take preface: List<Text>, warnings: [Text]) {
  claim identical(self, Report {
    ..old self,
    preface: old preface,
    warnings: old @warnings + warnings,
  })

  @preface = preface
  @warnings.extend(warnings)
}

pub fn Report.dye_name(self, dye: Size) -> Str { @optics.dyes[dye].name }

pub fn Report.channel_name(self, channel: Size) -> Str { @optics.channels[channel].name }

// The signal that a dye's cross-talk is a percentage of.
pub fn Report.reference(self, dye: Size) -> Signal {
  leaks.reference(@signals, dye, @assignment.channel_of[dye], @settings)
}

pub fn Report.describe_dye(self, dye: Size) -> Text {
  if @assignment.channel_of[dye] is some(channel) {
    signal = signals.percent_text(@signals.by_dye[dye][channel])
    return "{@dye_name(dye)} goes in {@channel_name(channel)}, with a signal of {signal}."
  }

  needed = @signals.needed(dye, @settings)
  if @signals.by_dye[dye].any(signal => signal >= needed) {
    "{@dye_name(dye)} has no channel: each one that sees it well enough is taken."
  } else {
    "{@dye_name(dye)} has no channel: none gets a signal of {round_percent(@settings.min_signal)} from it."
  }
}

pub fn Report.leaks_heading(self) -> Text {
  count = if @leaks.is_empty() { "No leaks" } else { @leaks.size.with_noun("leak", "leaks") }
  "{count} above {round_percent(@settings.limit)}"
}

pub fn Report.describe_leak(self, leak: Leak) -> Text {
  victim = if @assignment.dye_in(leak.channel) is some(dye) {
    "the channel of {@dye_name(dye)}"
  } else {
    "which is unused"
  }

  "{@dye_name(leak.dye)} leaks {leak.percent}% into {@channel_name(leak.channel)}, {victim}."
}

pub fn Report.summary(self) -> Text {
  dyes = @optics.dyes.size
  placed = dyes - @assignment.left_out_count()
  warnings = if @warnings.is_empty() {
    ""
  } else {
    " {@warnings.size.with_noun("warning", "warnings")}."
  }

  "{placed} of {dyes.with_noun("dye", "dyes")} assigned. {@leaks_heading()}.{warnings}"
}

// The report for a terminal.
pub fn Report.lines(self) -> List<Text> {
  claim result.starts_with(@preface)
  claim every dye in 0..@optics.dyes.size { result.has(@describe_dye(dye)) }
  claim every leak in @leaks { result.has("  {@describe_leak(leak)}") }
  claim every warning in @warnings { result.has("Warning: {warning}") }

  var lines = @preface + List.filled_by(@optics.dyes.size, dye => @describe_dye(dye))
  lines.push("{@leaks_heading()}{if @leaks.is_empty() { "." } else { ":" }}")
  lines.append(@leaks.map(leak => "  {@describe_leak(leak)}"))
  lines.append(@warnings.map(warning => "Warning: {warning}"))
  lines
}

fn round_percent(percent: Percent) -> Text { "{percent.text().without_trailing_zeros()}%" }
