# The scripts here source this. The tester is always run on the file `plan` in the current folder.
# What it prints goes to the files `out` and `err`, and its exit code to $status.
examples=$(cd "$(dirname "$0")/../examples" && pwd)

# Takes the options.
try() {
  status=0
  timeout 120 "$PROGRAM" plan "$@" > out 2> err || status=$?
}

# Takes the plan's other lines, and then the options. A shell script comes on standard input.
try_script() {
  cat > app.sh
  printf 'run sh app.sh\n%s\n' "$1" > plan
  shift
  try "$@"
}

# Takes a flaw of the example program, a timeout, and any sed command to change its plan with.
try_example() {
  cp "$examples/todo.py" .
  sed "s|^run .*|run python3 todo.py $1|; s|^columns .*|columns 30 50|; $3" \
    "$examples/todo.plan" > plan
  echo "timeout $2" >> plan
  try --jobs 4
}

# Takes a file, some seconds and then the options. It stops the tester that long after the file
# has appeared.
try_until() {
  file=$1 seconds=$2
  shift 2
  "$PROGRAM" plan "$@" > out 2> err &
  tester=$!
  for _ in $(seq 1200); do
    if [ -e "$file" ]; then break; fi
    sleep 0.05
  done
  sleep "$seconds"
  kill -TERM "$tester"
  status=0
  wait "$tester" 2> /dev/null || status=$?
}

give_up() {
  echo "it exited with $status on:"
  { cat plan; tail -n 60 out; tail -n 10 err; } | cut -c 1-200
  exit 1
}

expect_success() { test "$status" = 0 && test ! -s err || give_up; }

# Takes the exit code and a text to find.
expect_report() { test "$status" = "$1" && grep -qF "$2" out || give_up; }

# No process that's listed in the file `pids` is still running.
expect_gone() {
  for pid in $(cat pids); do
    if kill -0 "$pid" 2> /dev/null; then echo "$pid is still running"; exit 1; fi
  done
  rm pids
}
