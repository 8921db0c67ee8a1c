import system { FakeStdout }

test "the unlucky number is charged for the long list, which is freed once it's gone" {
  var stdout = FakeStdout.new()
  with Console = edit stdout { main() }
  printed = stdout.out.utf8_lossy()
  expect printed.contains("2  0x5a000004fa9d         512         344   2,400,000   2,400,344\n")
  expect printed.contains("\n24,000 bytes live (23,568 copied), 512 held (80 wasted)\n")
  expect printed.ends_with("The list still adds up to 500500.\n")
}
