# build.sh [MAKE ARGUMENTS...]
#
# Runs make in this file's folder, between a `begin` and an `end` in events.log, and exits with
# make's status. The tasks are the commands that the Makefile runs as `sh step.sh NAME ...`.
cd "$(dirname "$0")" || exit

# If the dry run fails, the build will too, and will say why.
names=$(make -n "$@" 2> /dev/null | awk '{
  gsub(/["\047]|\\$/, "")
  for (i = 1; i <= NF; i++) {
    if (previous ~ /(^|\/)step\.sh$/) printf " %s", $i
    previous = $i
  }
}')
began=$(date +%s)

# Ctrl-C reaches make too. This waits for it to stop, or doesn't start it.
status=
trap 'status=129' HUP
trap 'status=130' INT
trap 'status=143' TERM

printf '%s begin%s\n' "$began" "$names" >> events.log
if [ -z "$status" ]; then
  make "$@"
  status=$?
fi

# A second Ctrl-C mustn't spoil the last line.
trap '' HUP INT TERM
echo "$(date +%s) end $status" >> events.log
exit "$status"
