# Stands in for a task's work. It takes a little longer or shorter each time.
set -e
case $1 in
  optimizer) parts=10 ;;
  docs | stdlib | unit-tests) parts=6 ;;
  checker | runtime) parts=4 ;;
  *) parts=2 ;;
esac

parts=$((parts + $$ % 3))
for part in $(seq $parts); do
  echo "$1: part $part of $parts"
  sleep 1
done

if [ "$1" = "${FAIL-}" ]; then
  printf '\033[31merror:\033[0m %s was told to fail\n' "$1"
  exit 1
fi
