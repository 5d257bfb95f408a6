import ./reader
import ./samples { rectangle }

test "counts that are too large to multiply leave copies to spare" {
  // In 64 bits, these areas would wrap around to 4.
  count = each(Int.max_value(), (1 << 62) + 1)
  pieces = "piece a x<={count}\n####\npiece b x<=1\n########"
  expect not needs_every_copy(reader.read(rectangle(1, 4) + pieces))
  expect not needs_every_copy(reader.read(rectangle(1, 4) + "piece a x<={count}\n####"))
}
