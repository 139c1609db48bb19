// Which of the four labels a segment has.
import ./segments { label_count, Segment }
import ./traffic { Labels }

// The kinds of label are numbers, since the search's inner loop is slower over a variant's cases.
pub type LabelKind = Int where 0 <= it <= 3

const region = 0
const device = 1
const format = 2
const buyer = 3

// A bit for each kind of label. One to three are set.
pub type Shape { bits: Int where 0b0001 <= it <= 0b1110 }

fn bit_of(kind: LabelKind) -> Int { 1 << kind }

fn shape_with(kinds: [LabelKind]) -> Shape { Shape { bits: kinds.sum(bit_of) } }

pub fn Shape.has(self, kind: LabelKind) -> Bool { (@bits & bit_of(kind)) != 0 }

pub const one_label_shapes: List<Shape> =
  [region, device, format, buyer].map(kind => shape_with([kind]))

// The search gives a tie to the first shape. The shortest come first, so a label that narrows
// nothing is left out.
pub const all_shapes: List<Shape> = one_label_shapes + [
  shape_with([region, device]),
  shape_with([region, format]),
  shape_with([region, buyer]),
  shape_with([device, format]),
  shape_with([device, buyer]),
  shape_with([format, buyer]),
  shape_with([region, device, format]),
  shape_with([region, device, buyer]),
  shape_with([region, format, buyer]),
  shape_with([device, format, buyer]),
]

pub fn segment_of(labels: Labels, shape: Shape) -> Segment {
  claim 1 <= label_count(result) <= 3

  Segment {
    region: if shape.has(region) { labels.region } else { none },
    device: if shape.has(device) { labels.device } else { none },
    format: if shape.has(format) { labels.format } else { none },
    buyer: if shape.has(buyer) { labels.buyer } else { none },
  }
}
