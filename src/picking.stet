// Picks a visitor's dyes from those on offer, and says why.
import ./optics { Optics }
import ./panels { Panel }
import ./places { Place }
import ./reports { Report }
import ./selection { Offer }
import ./settings { Settings }
import ./signals { Signals }

// There's no panel, and so no report to put the warnings in.
pub data NothingToPick { message: Text, warnings: List<Text> }

const too_many = "There were too many panels to try them all. Another may be better."

spec fn adds_to(report: Report, named: Report) -> Bool {
  identical(report.optics, named.optics)
    and report.signals == named.signals
    and report.assignment == named.assignment
    and report.settings == named.settings
    and report.leaks == named.leaks
    and report.warnings.starts_with(named.warnings)
}

// Returns the report on the best panel's dyes.
pub fn pick(offer: Offer, settings: Settings, steps: Int = panels.default_steps) -> Report {
  // It's the report that naming the best panel's dyes gives, with a preface and more warnings.
  claim if succeeds {
    any panels.rank(_, _, _, _) returned ranking {
      any optics_of(_, dyes) returned optics {
        dyes == ranking.panels[0].dyes and adds_to(result, Report.new(optics, settings))
      }
    }
  }

  // A search that stopped early is warned of.
  claim if succeeds {
    every panels.rank(_, _, _, _) returned ranking {
      ranking.is_best or result.warnings.last() == too_many
    }
  }

  // A dye's signals don't depend on what else is in the sample.
  estimates = Signals {
    by_dye: List.filled_by(offer.dyes.size, dye => {
      Signals.estimate(optics_of(offer, [dye])).by_dye[0]
    }),
    channel_count: offer.channels.size,
  }

  ranking = panels.rank(places_of(offer), estimates, settings, steps) catch e {
    wanted = i128(offer.named.size) + offer.added
    fail NothingToPick {
      message: "no panel gives every dye a channel: at most {e.filled} of {wanted} get one",
      warnings: choice_warnings(offer, picked: [], given: []),
    }
  }

  picked = ranking.panels[0].dyes
  var report = Report.new(optics_of(offer, picked), settings)
  var warnings = choice_warnings(offer, picked, report.warnings)
  if not ranking.is_best { warnings.push(too_many) }

  report.add_choice(preface(offer, ranking.panels), warnings)
  report
}

fn places_of(offer: Offer) -> List<Place> {
  // One place more than there are channels already rules out a panel, and no more could be filled.
  added = min(offer.added, offer.channels.size + 1)
  offer.named + List.filled(added, List.filled_by(offer.dyes.size, dye => Size(dye)))
}

fn optics_of(offer: Offer, dyes: [Size]) -> Optics {
  claim result.dyes.size == dyes.size and result.channels.size == offer.channels.size
  claim every at, dye in dyes { result.dyes[at].name == offer.dyes[dye].name }

  Optics.new(dyes.map(dye => offer.dyes[dye]), offer.channels)
}

fn preface(offer: Offer, best: [Panel]) -> List<Text> {
  var lines: List<Text> = ["Picked {describe(offer, best[0])}"]
  if best.size > 1 { lines.push("Next best:") }
  lines + best[1..].map(panel => "  {describe(offer, panel)}")
}

fn describe(offer: Offer, panel: Panel) -> Text {
  names = panel.dyes.map(dye => offer.dyes[dye].name)
  "{names.join(", ")}, with a worst cross-talk of {panel.worst}%."
}

// The warnings about the dyes that weren't picked. `given` are those that the summary already has.
fn choice_warnings(offer: Offer, picked: [Size], given: [Text]) -> List<Text> {
  var guessed = List<Text>(), warnings = copy offer.skipped
  for at, dye in offer.dyes {
    if not picked.has(at) and optics_of(offer, [at]).warnings().any(each => not given.has(each)) {
      guessed.push(dye.name)
    }
  }

  if not guessed.is_empty() {
    warnings.push(
      "The choice also rests on guesses about {guessed.join(", ")}. Chart a dye alone to see them."
    )
  }

  warnings
}
