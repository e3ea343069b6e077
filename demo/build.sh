# build.sh [MAKE ARGUMENTS...]
#
# Runs make in this file's folder, between a `begin` and an `end` in events.log, and exits with
# make's status. The tasks are the commands that the Makefile runs as `sh step.sh NAME ...`.
cd "$(dirname "$0")" || exit

# Unix seconds, to the nanosecond if this system's date can do that, and otherwise whole.
# step.sh has the same function, so change both. Sharing it would give a user a third file to copy.
now() {
  date +%s.%N 2> /dev/null | grep -Ex '[0-9]+\.[0-9]{9}' || date +%s
}

# Make runs some recipes even in a dry run. If one of them reaches step.sh, that sends SIGTERM to
# make and to this inner shell, whose status then says so, whatever make's is.
dry_run() {
  sh -c 'trap "exit 143" TERM; BUILD_SH_DRY_RUN_PID=$$ make -n "$@"; exit' sh "$@"
}

names_in() {
  printf '%s\n' "$1" | awk '{
    gsub(/["\047]|\\$/, "")
    for (i = 1; i <= NF; i++) {
      if (previous ~ /(^|\/)step\.sh$/) printf " %s", $i
      previous = $i
    }
  }'
}

# A task that the `begin` leaves out is taken to be done, so in any doubt it has no names.
doubt=
case $* in
  *clean*) doubt='an argument contains "clean"' ;;
  *)
    commands=$(dry_run "$@" 2> /dev/null)
    case $? in
      0) ;;
      143) doubt='make runs a task even in a dry run' ;;
      *) doubt='the dry run failed' ;;
    esac
    names=$(names_in "$commands")
    case $names in *\$*) doubt=${doubt:-'a name in the dry run has a "$"'} ;; esac
    ;;
esac

if [ -n "$doubt" ]; then
  names=
  echo "build.sh: forecasting every task, since $doubt" >&2
fi

began=$(now)

# Ctrl-C reaches make too. This waits for it to stop, or doesn't start it.
status=
trap 'status=129' HUP
trap 'status=130' INT
trap 'status=143' TERM

printf '%s begin%s\n' "$began" "$names" >> events.log
if [ -z "$status" ]; then
  make "$@"
  status=$?
fi

# A second Ctrl-C mustn't spoil the last line.
trap '' HUP INT TERM
echo "$(now) end $status" >> events.log
exit "$status"
