test "a row that's too wide to line up keeps its place, even as the last" {
  (fits, wide) = ("x".repeat(100), "y".repeat(101))
  var page = ""
  add_section(edit page, "Names", ["Name", "Size"], [[wide, "1"], [fits, "2"], [wide, "3"]])
  expect page.lines()[2..]
    == ["  {"Name".pad_end(100)}  Size", "  {wide}  1", "  {fits}  2", "  {wide}  3"]
}
