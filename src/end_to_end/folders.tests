// Hand-made folders, as the path and the text of each file. The generated ones are in labs.tests.

// The curves are triangles and boxes, so that the signals can be worked out by hand.
pub const two_dye_lab: List<(Text, Text)> = [
  ("lab/channels.csv", "channel,lasers,filters\nGreen,490,green\nRed,550,red\n"),
  ("lab/filters/green.csv", "300,0\n469.999,0\n470,1\n560,1\n560.001,0\n900,0\n"),
  ("lab/filters/red.csv", "nm;%T\n900;0\n700,001;0\n700;100\n580;100\n579,999;0\n300;0\n"),
  ("lab/dyes/GFP/absorption.csv", "300,0\n440,0\n490,1\n540,0\n900,0\n"),
  ("lab/dyes/GFP/emission.csv", "300,0\n470,0\n520,1\n570,0\n900,0\n"),
  ("lab/dyes/Cy3/absorption.csv", "300,0\n450,0\n500,40\n550,80\n600,0\n900,0\n"),
  ("lab/dyes/Cy3/emission.csv", "300,0\n530,0\n580,7\n630,0\n900,0\n"),
]

// Every laser is on for every channel, so a dye's tail shows in the next channel up.
pub const all_lasers_lab: List<(Text, Text)> = [
  (
    "lab/channels.csv",
    "channel,lasers,filters\nBlue,405 + 488,blue\nGreen,405 + 488,green\nRed,405 + 488,red\n",
  ),
  ("lab/filters/blue.csv", "nm,T\n400,0\n429,0\n430,0.9\n480,0.9\n481,0\n900,0\n"),
  ("lab/filters/green.csv", "nm,T\n400,0\n499,0\n500,0.9\n550,0.9\n551,0\n900,0\n"),
  ("lab/filters/red.csv", "nm,T\n400,0\n569,0\n570,0.9\n620,0.9\n621,0\n900,0\n"),
  ("lab/dyes/DAPI/absorption.csv", "nm,value\n400,100\n405,100\n440,0\n900,0\n"),
  ("lab/dyes/DAPI/emission.csv", "nm,value\n400,0\n420,0\n460,100\n500,50\n540,20\n570,0\n900,0\n"),
  ("lab/dyes/AF488/absorption.csv", "nm,value\n400,0\n440,0\n488,100\n520,0\n900,0\n"),
  (
    "lab/dyes/AF488/emission.csv",
    "nm,value\n400,0\n490,0\n520,100\n550,40\n590,10\n630,0\n900,0\n",
  ),
  ("lab/dyes/EGFP/absorption.csv", "nm,value\n400,0\n440,0\n488,100\n520,0\n900,0\n"),
  ("lab/dyes/EGFP/emission.csv", "nm,value\n400,0\n490,0\n510,100\n540,40\n580,10\n620,0\n900,0\n"),
]

// Four channels with a laser each, and six dyes to pick from.
pub const stocked_lab: List<(Text, Text)> = [
  (
    "lab/channels.csv",
    "channel,lasers,filters\nBlue,405,blue\nGreen,488,green\nRed,561,red\nFar,640,far\n",
  ),
  ("lab/filters/blue.csv", "nm,value\n400,0\n429,0\n430,0.9\n480,0.9\n481,0\n900,0\n"),
  ("lab/filters/green.csv", "nm,value\n400,0\n499,0\n500,0.9\n550,0.9\n551,0\n900,0\n"),
  ("lab/filters/red.csv", "nm,value\n400,0\n569,0\n570,0.9\n630,0.9\n631,0\n900,0\n"),
  ("lab/filters/far.csv", "nm,value\n400,0\n659,0\n660,0.9\n730,0.9\n731,0\n900,0\n"),
  ("lab/dyes/AF488/absorption.csv", "nm,value\n300,0\n440,0\n488,90\n495,100\n530,0\n900,0\n"),
  ("lab/dyes/AF488/emission.csv", "nm,value\n300,0\n490,0\n520,100\n550,40\n590,0\n900,0\n"),
  (
    "lab/dyes/Cy3/absorption.csv",
    "nm,value\n300,0\n460,0\n488,40\n530,70\n561,100\n590,0\n900,0\n",
  ),
  ("lab/dyes/Cy3/emission.csv", "nm,value\n300,0\n520,0\n550,50\n580,100\n620,40\n650,0\n900,0\n"),
  (
    "lab/dyes/Cy5/absorption.csv",
    "nm,value\n300,0\n540,0\n561,10\n600,40\n645,100\n680,0\n900,0\n",
  ),
  ("lab/dyes/Cy5/emission.csv", "nm,value\n300,0\n620,0\n640,10\n670,100\n700,30\n740,0\n900,0\n"),
  ("lab/dyes/DAPI/absorption.csv", "nm,value\n300,0\n320,0\n360,100\n405,20\n430,0\n900,0\n"),
  ("lab/dyes/DAPI/emission.csv", "nm,value\n300,0\n420,0\n460,100\n500,50\n540,0\n900,0\n"),
  ("lab/dyes/EGFP/absorption.csv", "nm,value\n300,0\n390,0\n440,30\n488,100\n520,0\n900,0\n"),
  ("lab/dyes/EGFP/emission.csv", "nm,value\n300,0\n490,0\n510,100\n540,40\n580,0\n900,0\n"),
  (
    "lab/dyes/mCherry/absorption.csv",
    "nm,value\n300,0\n500,0\n540,30\n561,60\n587,100\n630,10\n650,0\n900,0\n",
  ),
  ("lab/dyes/mCherry/emission.csv", "nm,value\n300,0\n580,0\n610,100\n650,40\n700,0\n900,0\n"),
]

// The same channels, with just Cy3, DAPI and EGFP.
pub fn three_dye_lab() -> List<(Text, Text)> {
  stocked_lab.filter(((path, _)) => not ["AF488", "Cy5", "mCherry"].any(dye => path.contains(dye)))
}

// One is all that sees A, and Two gets exactly half as much of B as One does.
pub fn half_share_lab(passed: Str) -> List<(Text, Text)> {
  glow = "nm,value\n400,0\n580,0\n600,100\n620,0\n900,0\n"
  [
    ("lab/channels.csv", "channel,lasers,filters\nOne,488,one\nTwo,561,two\n"),
    ("lab/filters/one.csv", "nm,T\n400,{passed}\n900,{passed}\n"),
    ("lab/filters/two.csv", "nm,T\n400,{passed}\n900,{passed}\n"),
    ("lab/dyes/A/absorption.csv", "nm,value\n450,0\n488,100\n520,0\n561,0\n"),
    ("lab/dyes/A/emission.csv", glow),
    ("lab/dyes/B/absorption.csv", "nm,value\n450,100\n488,80\n520,60\n561,40\n"),
    ("lab/dyes/B/emission.csv", glow),
  ]
}

// The channels share a filter, so a dye's cross-talk is the ratio of its absorption at the lasers.
pub fn five_percent_lab() -> List<(Text, Text)> {
  var files: List<(Text, Text)> = [
    ("lab/channels.csv", "channel,lasers,filters\nBlue,405,f\nGreen,488,f\n"),
    ("lab/filters/f.csv", "400,0\n490,0\n500,1\n540,1\n541,0\n700,0\n"),
    ("lab/dyes/A/absorption.csv", "400,0.05\n450,0.05\n488,1\n520,0\n"),
    ("lab/dyes/B/absorption.csv", "400,0\n450,0\n488,0.1\n520,1\n550,0\n"),
    ("lab/dyes/C/absorption.csv", "370,0\n400,1\n410,1\n450,0\n500,0\n"),
    ("lab/dyes/D/absorption.csv", "400,0.05001\n450,0.05001\n488,1\n520,0\n"),
  ]
  for dye in ["A", "B", "C", "D"] {
    files.push(("lab/dyes/{dye}/emission.csv", "400,0\n500,0\n530,1\n560,0\n700,0\n"))
  }

  files
}

// The absorption has all three faults of a curve, and both channels have a filter that falls short.
pub const short_curves_lab: List<(Text, Text)> = [
  ("lab/channels.csv", "channel,lasers,filters\nBlue,405,lp\nGreen,488,lp\n"),
  ("lab/filters/lp.csv", "nm,value\n400,0\n499,0\n500,0.9\n540,0.9\n"),
  ("lab/dyes/A/absorption.csv", "nm,value\n420,2\n480,80\n490,100\n"),
  ("lab/dyes/A/emission.csv", "nm,value\n300,0\n490,0\n510,100\n540,40\n580,0\n900,0\n"),
]

const example: [(Str, Str)] = embed "../../example/"

// The files of example/, in a folder of this name.
pub fn example_in(folder: Str) -> List<(Text, Text)> {
  example.map(((name, text)) => ("{folder}/{name}", Text(text)))
}
