import ./fixtures { band, channel, dye }
import ./optics { Optics }
import ./settings { Settings }

test "each cell has its number, and shows whether it's a leak that matters" {
  channels = [
    channel("Green", [490], [band(470, 560)]),
    channel("Red", [550], [band(580, 700)]),
    channel("Spare", [490], [band(560, 590)]),
  ]
  optics = Optics.new([dye("GFP", 490, 520), dye("Cy3", 530, 580)], channels)
  report = Report.new(optics, Settings { min_signal: 20 })
  expect List.filled_by(3, at => cell(report, 0, at)) == [
    Cell { text: "signal 98.2%", look: :own },
    Cell { text: "0", look: :quiet },
    Cell { text: "2.3%", look: :quiet },
  ]
  expect List.filled_by(3, at => cell(report, 1, at)) == [
    Cell { text: "12.2%", look: :leak },
    Cell { text: "signal 30.6%", look: :own },
    Cell { text: "33.6%", look: :harmless },
  ]
}

test "a table with many channels stays on the page, and loses no cell" {
  channels =
    List.filled_by(23, i => channel("Channel {i}", [490], [band(470 + 5 * i, 474 + 5 * i)]))
  table = crosstalk(Report.new(Optics.new([dye("GFP", 490, 520)], channels), Settings {}))
  expect px(table.width) <= page_width
  expect table.body.text().count(`class="cell `) == 23
}
