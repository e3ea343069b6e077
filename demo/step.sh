# step.sh NAME COMMAND...
#
# Runs one task of any build, reports it in events.log, and keeps its output in logs/NAME.log.
set -e
name=$1
shift

mkdir -p "$(dirname "logs/$name")"
echo "$(date +%s) start $name" >> events.log
if "$@" > "logs/$name.log" 2>&1; then result=done; else result=failed; fi
echo "$(date +%s) $result $name" >> events.log
[ $result = done ]
