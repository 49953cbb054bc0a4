// Puts the parts of the chart on one page.
import markup
import ./curves { Span }
import ./detectors
import ./drawing { Block, px, stacked }
import ./overlay
import ./reports { Report }
import ./tables
import ./views { View }

const style: Html = embed "style.html"
const margin = 32.0

// With a `range`, the two wide plots show just those wavelengths.
pub fn svg(report: Report, range: Span? = none) -> Text {
  whole_span = views.whole_span(report.optics)
  view: View = if range is some(chosen) { :zoomed(chosen) } else { :whole(whole_span) }
  var blocks: List<Block> = [title(report)]
  if not report.preface.is_empty() { blocks.push(tables.panels(report)) }
  blocks.append([overlay.absorption(report, view), overlay.emission(report, view)])
  channels = view.close_up_channels(report)
  if not channels.is_empty() {
    blocks.push(detectors.close_ups(report, channels, whole_span))
  }

  blocks.push(tables.crosstalk(report))
  blocks.append(tables.lists(report))
  page = stacked(blocks, 24.0)
  (width, height) = (px(page.width + 2.0 * margin), px(page.height + 2.0 * margin))
  document: Html = """
    <svg xmlns="http://www.w3.org/2000/svg" width="{width}" height="{height}" viewBox="0 0 {width} {height}">
    <title>Dye and filter spectra</title>
    {style}
    {drawing.hatch_pattern()}
    <rect class="page" width="{width}" height="{height}"/>
    {drawing.moved(page.body, margin, margin)}</svg>

    """
  document.xml()
}

fn title(report: Report) -> Block {
  Block {
    body: """
      <text class="title" y="20">Dye and filter spectra</text>
      <text class="note" y="42">{report.summary()}</text>
      """,
    height: 46.0,
  }
}
