// The file that lists the tasks.
import io
import ./plan { Plan }

pub data ListError { message: Text }

pub type PlanFile { pub readonly plan: Plan }

pub fn PlanFile.open(path: Path) -> PlanFile { PlanFile { plan: parse(path, read(path)) } }

fn read(path: Path) -> List<u8> {
  io.read(path) catch e { fail ListError { message: e.unquoted() } }
}

fn parse(path: Path, contents: [u8]) -> Plan {
  text = contents.utf8() else fail ListError { message: io.error(path, :not_utf8).unquoted() }
  Plan.parse(text) catch e { fail ListError { message: "{path.display()}: {e}" } }
}
