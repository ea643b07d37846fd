test "states that share a digest keep their own numbers" {
  var numbering: Numbering<Text> = Numbering.new()
  numbering.put(empty, "gem", 0)
  numbering.put(empty, "coal", 1)
  expect numbering.get(empty, "gem") == 0 and numbering.get(empty, "coal") == 1
  expect numbering.get(empty, "dust") is none
}
