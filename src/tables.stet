// The table of cross-talk, and the lists below it.
import markup
import unicode/wrapping
import ./drawing { Block, heading, line_height, moved, page_width, px, stacked, text_width }
import ./leaks
import ./overlay
import ./reports { Report }
import ./signals

const row_height = 28.0

// `name` is the cell's class in the style sheet.
type Look = own | leak | harmless | quiet

data Cell { text: Text, look: Look }

fn cell(report: Report, dye: Size, channel: Size) -> Cell {
  signal = report.signals.by_dye[dye][channel]
  if report.assignment.channel_of[dye] == channel {
    return Cell { text: "signal {signals.percent_text(signal)}", look: :own }
  }

  percent = leaks.crosstalk(signal, report.reference(dye))
  if report.leaks.any(leak => leak.dye == dye and leak.channel == channel) {
    look: Look = if report.assignment.is_used(channel) { :leak } else { :harmless }
    return Cell { text: "{percent}%", look }
  }

  // Cross-talk is rounded up, so the faintest trace would otherwise read as 0.1%.
  Cell {
    text: if percent == 0 { "0" } else if percent == 0.1 { "≤ 0.1%" } else { "{percent}%" },
    look: :quiet,
  }
}

pub fn crosstalk(report: Report) -> Block {
  dye_names = List.filled_by(report.optics.dyes.size, dye => {
    "{report.dye_name(dye)}{if report.assignment.channel_of[dye] is none { " (no channel)" } else { "" }}"
  })

  channel_names = List.filled_by(report.optics.channels.size, channel => {
    "{report.channel_name(channel)}{if report.assignment.is_used(channel) { "" } else { " (unused)" }}"
  })

  left = px(widest(dye_names) + 20.0)
  count = F64(channel_names.size)
  column_width = max(widest(channel_names + ["signal 100.0%"]) + 12.0, (page_width - left) / count)
  var parts = List<Html>()
  for channel, name in channel_names {
    x = px(left + (F64(channel) + 0.5) * column_width)
    parts.push("<text class=\"name label\" x=\"{x}\" y=\"18\">{name}</text>")
  }

  for dye, name in dye_names {
    var row: List<Html> = [
      "<text class=\"name\" y=\"18\" fill=\"{overlay.dye_color(report.optics.dyes[dye])}\">{name}</text>",
    ]
    for channel in 0..channel_names.size {
      row.push(
        moved(
          drawn(cell(report, dye, channel), column_width),
          left + F64(channel) * column_width,
          0.0,
        )
      )
    }

    parts.push(moved(Html.join(row), 0.0, F64(dye + 1) * row_height))
  }

  grid = Block {
    body: Html.join(parts),
    height: F64(dye_names.size + 1) * row_height,
    width: left + count * column_width,
  }

  key = paragraph(
    "Cross-talk is what a channel sees of a dye, as a percentage of what the dye's own channel sees, or its brightest if it has none. A signal of 100% is all of a dye's light, under one laser at its absorption peak.",
    "note",
  )
  stacked([heading("Cross-talk"), grid, key], 6.0)
}

fn widest(texts: [Text]) -> F64 { texts.map(text => text_width(text)).max() else 0.0 }

fn drawn(cell: Cell, width: F64) -> Html {
  """
    <g class="cell {cell.look.name}-cell"><rect x="2" width="{px(width - 2.0)}" height="{row_height - 2.0}" rx="3"/><text x="{px(width / 2.0)}" y="18">{cell.text}</text></g>
    """
}

// The dyes that were left out, the leaks and the warnings.
pub fn lists(report: Report) -> List<Block> {
  var blocks = List<Block>(), left_out = List<Text>()
  for dye, own in report.assignment.channel_of {
    if own is none { left_out.push(report.describe_dye(dye)) }
  }

  if not left_out.is_empty() { blocks.push(list("Left out", left_out, "left-out")) }
  blocks.push(
    list(report.leaks_heading(), report.leaks.map(leak => report.describe_leak(leak)), "listed")
  )
  if not report.warnings.is_empty() { blocks.push(list("Warnings", report.warnings, "warning")) }
  blocks
}

fn list(title: Str, items: [Text], class: Str) -> Block {
  var blocks: List<Block> = [heading(title)]
  blocks.append(items.map(item => paragraph(item, class)))
  stacked(blocks, 3.0)
}

fn paragraph(text: Str, class: Str) -> Block {
  lines = wrapping.at_spaces(text, page_width, word => text_width(word))
  blocks = lines.map(line => Block {
    body: "<text class=\"{class}\" y=\"14\">{line}</text>",
    height: line_height,
    width: text_width(line),
  })

  stacked(blocks, 0.0)
}
