// The output of one task, followed for as long as it's open.
import ./follower { Follower }
import ./transcript { Transcript }

pub type Output {
  pub readonly name: Text,
  pub readonly transcript: Transcript,
  // Why the file couldn't be read at the last try.
  pub readonly trouble: Text? = none,
  // This is none if the task's name has a `..`, which could lead out of the folder.
  follower: Follower?,
}

pub fn Output.open(folder: Path, name: Str) -> Output {
  // A name such as //lib:core is a label, and not a path from the root.
  file = "{name[name.skip(0, "/")..]}.log"
  follower = some(Follower.new(folder.resolve_inside(file))) catch _ { none }
  var output = Output { name, transcript: Transcript.new(), follower }
  output.refresh()
  output
}

pub fn Output.is_behind(self) -> Bool { @follower is some(file) and file.is_behind }

pub fn Output.refresh(edit self) {
  @trouble = none
  edit file = @follower else {
    @trouble = "This task's name doesn't lead to a file in the folder of logs"
    return
  }

  news = file.poll() catch e {
    @trouble = "Can't read the output: {e}"
    return
  }

  match news {
    :missing => @trouble = "There's no {file.path.display()} yet"
    :added(bytes) => @transcript.add(bytes)
    :replaced(bytes) => {
      @transcript = Transcript.new()
      @transcript.add(bytes)
    }
  }
}
