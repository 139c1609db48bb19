// Which of the four labels a segment has.
import ./segments { label_count, Segment }
import ./traffic { Labels }

// The search gives a tie to the first shape. The shortest come first, so a label that narrows
// nothing is left out.
pub table Shape  | has_region: Bool | has_device: Bool | has_format: Bool | has_buyer: Bool {
  region         | true             | false            | false            | false
  device         | false            | true             | false            | false
  format         | false            | false            | true             | false
  buyer          | false            | false            | false            | true
  region_device  | true             | true             | false            | false
  region_format  | true             | false            | true             | false
  region_buyer   | true             | false            | false            | true
  device_format  | false            | true             | true             | false
  device_buyer   | false            | true             | false            | true
  format_buyer   | false            | false            | true             | true
  all_but_buyer  | true             | true             | true             | false
  all_but_format | true             | true             | false            | true
  all_but_device | true             | false            | true             | true
  all_but_region | false            | true             | true             | true
}

pub const one_label_shapes: List<Shape> = [:region, :device, :format, :buyer]

pub fn segment_of(labels: Labels, shape: Shape) -> Segment {
  claim 1 <= label_count(result) <= 3

  Segment {
    region: if shape.has_region { labels.region } else { none },
    device: if shape.has_device { labels.device } else { none },
    format: if shape.has_format { labels.format } else { none },
    buyer: if shape.has_buyer { labels.buyer } else { none },
  }
}
