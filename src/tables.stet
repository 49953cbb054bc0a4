// The table of cross-talk, and the lists above and below it.
import markup
import unicode/wrapping
import ./drawing { Block, heading, line_height, moved, page_width, px, stacked, text_width }
import ./leaks
import ./palette
import ./reports { Report }
import ./signals

const row_height = 28.0

// `name` is the cell's class in the style sheet.
type Look = own | leak | harmless | quiet

data Cell { text: Text, look: Look }

fn cell(report: Report, dye: Size, channel: Size) -> Cell {
  signal = report.signals.by_dye[dye][channel]
  if report.assignment.channel_of[dye] == channel {
    return Cell { text: "signal {signals.percent_text(signal)}", look: :own }
  }

  percent = leaks.crosstalk(signal, report.reference(dye))
  if report.leaks.any(leak => leak.dye == dye and leak.channel == channel) {
    look: Look = if report.assignment.is_used(channel) { :leak } else { :harmless }
    return Cell { text: "{percent}%", look }
  }

  // Cross-talk is rounded up, so the faintest trace would otherwise read as 0.1%.
  Cell {
    text: if percent == 0 { "0" } else if percent == 0.1 { "≤ 0.1%" } else { "{percent}%" },
    look: :quiet,
  }
}

// A table that's too wide for the page goes on below, in pieces of equal width.
pub fn crosstalk(report: Report) -> Block {
  (dye_count, channel_count) = (report.optics.dyes.size, report.optics.channels.size)
  left = widest(List.filled_by(dye_count, dye => row_title(report, dye))) + 20.0
  titles = List.filled_by(channel_count, channel => column_title(report, channel))
  narrowest = widest(titles + ["signal 100.0%"]) + 12.0
  most_columns = ((page_width - left) / narrowest).floor().to_int_clamped(1, channel_count)
  columns = channel_count.ceil_div(channel_count.ceil_div(most_columns))
  column_width = max(narrowest, (page_width - left) / F64(columns))

  var blocks: List<Block> = [heading("Cross-talk")]
  for channels in List.filled_by(channel_count, channel => Size(channel)).chunks(columns) {
    blocks.push(grid(report, channels, left, column_width))
  }

  blocks.push(paragraph(key, "note"))
  stacked(blocks, 8.0)
}

const key = "Cross-talk is what a channel sees of a dye, as a percentage of what the dye's own "
  + "channel sees. A dye with no channel is measured against its brightest signal, or the minimum "
  + "signal if that's more. A signal of 100% is all of a dye's light, under one laser at its peak."

fn row_title(report: Report, dye: Size) -> Text {
  note = if report.assignment.channel_of[dye] is none { " (no channel)" } else { "" }
  "{report.dye_name(dye)}{note}"
}

fn column_title(report: Report, channel: Size) -> Text {
  note = if report.assignment.is_used(channel) { "" } else { " (unused)" }
  "{report.channel_name(channel)}{note}"
}

fn grid(report: Report, channels: [Size], left: F64, column_width: F64) -> Block {
  var parts = List<Html>()
  for column, channel in channels {
    (x, title) = (px(left + (F64(column) + 0.5) * column_width), column_title(report, channel))
    parts.push("<text class=\"name label\" x=\"{x}\" y=\"18\">{title}</text>")
  }

  for index, dye in report.optics.dyes {
    (top, title) = (F64(index + 1) * row_height, row_title(report, index))
    color = palette.dye_color(dye)
    parts.push("<text class=\"name\" y=\"{top + 18.0}\" fill=\"{color}\">{title}</text>")
    for column, channel in channels {
      body = drawn(cell(report, index, channel), column_width)
      parts.push(moved(body, left + F64(column) * column_width, top))
    }
  }

  Block {
    body: Html.join(parts),
    height: F64(report.optics.dyes.size + 1) * row_height,
    width: left + F64(channels.size) * column_width,
  }
}

fn widest(texts: [Text]) -> F64 { texts.map(text => text_width(text)).max() else 0.0 }

fn drawn(cell: Cell, width: F64) -> Html {
  """
    <g class="cell {cell.look.name}-cell"><rect x="2" width="{px(width - 2.0)}" height="{row_height - 2.0}" rx="3"/><text x="{px(width / 2.0)}" y="18">{cell.text}</text></g>
    """
}

// The panel that was picked, and the next best.
pub fn panels(report: Report) -> Block {
  stacked(report.preface.map(line => paragraph(line, "panel")), 3.0)
}

// The dyes that were left out, the leaks and the warnings.
pub fn lists(report: Report) -> List<Block> {
  var blocks = List<Block>(), left_out = List<Text>()
  for dye, own in report.assignment.channel_of {
    if own is none { left_out.push(report.describe_dye(dye)) }
  }

  if not left_out.is_empty() { blocks.push(list("Left out", left_out, "left-out")) }
  blocks.push(
    list(report.leaks_heading(), report.leaks.map(leak => report.describe_leak(leak)), "listed")
  )
  if not report.warnings.is_empty() { blocks.push(list("Warnings", report.warnings, "warning")) }
  blocks
}

fn list(title: Str, items: [Text], class: Str) -> Block {
  var blocks: List<Block> = [heading(title)]
  blocks.append(items.map(item => paragraph(item, class)))
  stacked(blocks, 3.0)
}

fn paragraph(text: Str, class: Str) -> Block {
  lines = wrapping.at_spaces(text, page_width, word => text_width(word))
  blocks = lines.map(line => Block {
    body: "<text class=\"{class}\" y=\"14\">{line}</text>",
    height: line_height,
    width: text_width(line),
  })

  stacked(blocks, 0.0)
}
