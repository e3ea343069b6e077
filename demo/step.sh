# step.sh NAME COMMAND...
#
# Runs one task of any build, reports it in events.log, and keeps its output in logs/NAME.log.
set -e
name=$1
shift

# Unix seconds, to the nanosecond if this system's date can do that, and otherwise whole.
# build.sh has the same function, so change both. This copy lets step.sh work by itself.
now() {
  date +%s.%N 2> /dev/null | grep -Ex '[0-9]+\.[0-9]{9}' || date +%s
}

# No task may run in build.sh's dry run. Just failing would let a recipe such as `...; touch $@` go
# on, and the real build would then skip the task. So this stops each caller that's part of that dry
# run, the outermost first, and make removes any target that the recipe has already written.
if [ -n "${BUILD_SH_DRY_RUN_PID-}" ]; then
  callers=
  pid=$PPID
  while ps eww $pid | grep -qw "BUILD_SH_DRY_RUN_PID=$BUILD_SH_DRY_RUN_PID"; do
    callers="$pid $callers"
    pid=$(ps -o ppid= -p $pid) || break
  done
  kill "$BUILD_SH_DRY_RUN_PID" $callers
  exit 1
fi

mkdir -p "$(dirname "logs/$name")"
echo "$(now) start $name" >> events.log
if "$@" > "logs/$name.log" 2>&1; then result=done; else result=failed; fi
echo "$(now) $result $name" >> events.log
[ $result = done ]
