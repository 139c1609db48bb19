// What auction servers count, and the labels that they count it under.

pub type Label = Text
  where 1 <= it.size <= 64 and it.bytes.all(c => c >= ' '),
    "must be 1 to 64 bytes, with no control characters"
