import system { FakeDisk }
import unix

with Fs, Disk, FileInfo, FileControl = FakeDisk.new()

test "a name with slashes is in a subfolder" {
  run_as_written()
  Fs.write_file("logs/lib/core.o.log", "hello")
  expect Output.open("logs", each("lib/core.o", "//lib/core.o")).transcript.line(0) == "hello"
}

test "a name can't lead out of the folder" {
  run_as_written()
  Fs.write_file("secret.log", "hello")
  Fs.write_file("logs/a/b.log", "")
  output = Output.open("logs", each("../secret", "a/../../secret", "/here/secret"))
  expect output.transcript.line_count() == 0 and output.trouble is not none
}

test "a name leads to the same file as it does for the build" {
  run_as_written()
  Fs.write_file("logs/lib/core.o.log", "hello")
  output = Output.open("logs", each("./lib/core.o", "lib//core.o", "//lib/./core.o"))
  expect output.trouble is none and output.transcript.line(0) == "hello"
}
