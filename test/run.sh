#!/bin/sh
# Tests the built program, $PROGRAM, with real processes. It runs in an empty folder.
set -eu

# run EXIT_CODE ARGUMENTS...: runs the program, with its output in the file out.
run() {
  expected=$1
  shift
  code=0
  "$PROGRAM" "$@" > out 2>&1 || code=$?
  [ "$code" = "$expected" ] || { echo "$*: exit code $code, not $expected"; cat out; exit 1; }
}

printed() { grep -qF -- "$1" out || { echo "expected '$1' in:"; cat out; exit 1; }; }

is_gone() { ! kill -0 "$(cat "$1")" 2> /dev/null; }

# wait_for COMMAND...: waits up to 20 seconds for the command to succeed.
wait_for() {
  for _ in $(seq 200); do
    if "$@"; then return; fi
    sleep 0.1
  done
  echo "still not true: $*"
  exit 1
}

# Commands run in the stack file's folder.
mkdir project
cat > project/service <<'END'
#!/bin/sh
trap 'sleep 0.1; echo "$1" >> stopped; exit' TERM
echo $$ > "$1.pid"
sleep 300 &
echo $! > "$1.child.pid"
echo "$1 is up" >&2
wait
END
chmod +x project/service
cat > project/stack.json <<'END'
{
  "services": {
    "api": {"run": ["./service", "api"], "needs": ["db"], "ready": [{"log": "is up"}]},
    "db": {"run": ["./service", "db"], "ready": [{"log": "is up"}]}
  },
  "tests": {
    "passes": {"run": ["echo", "hello from the test"], "needs": ["api"]},
    "waits": {"run": ["./service", "test"], "needs": ["api"]},
    "fails": {"run": ["false"], "needs": ["db"]},
    "kills": {"run": ["sh", "-c", "kill -9 $(cat db.pid)"], "needs": ["api"]}
  }
}
END

run 0 passes -f project/stack.json
printed 'hello from the test'
cd project
[ "$(echo $(cat stopped))" = 'api db' ]
for file in *.pid; do is_gone "$file"; done

run 1 fails

# The test exits with 0 as soon as it has sent the signal.
run 3 kills
printed 'SETUP FAILED: db was killed by SIGKILL during the test'
for file in *.pid; do is_gone "$file"; done

# A service that works in another's folder still does after that one has been restarted. It finds the
# folder by itself, since being given it would restart it too.
cat > clashes-once <<'END'
if [ ! -e clashed ]; then touch clashed; echo 'address already in use'; exit 1; fi
touch "$1/second"
echo up
exec sleep 300
END
cat > shared.json <<'END'
{
  "services": {
    "watcher": {
      "run": ["sh", "-c", "echo $$ > watcher; cd \"$0/../db\"; echo up; exec sleep 300", "{{watcher.dir}}"],
      "ready": [{"log": "up"}]
    },
    "db": {
      "run": ["sh", "clashes-once", "{{db.dir}}"],
      "needs": ["watcher"],
      "ports": ["sql"],
      "ready": [{"log": "up"}]
    }
  },
  "tests": {"t": {"run": ["sh", "-c", "test -e /proc/$(cat watcher)/cwd/second"], "needs": ["db"]}}
}
END
run 0 t -f shared.json

# However the program ends, it leaves no process behind.
for signal in TERM KILL; do
  rm -f ./*.pid stopped
  TMPDIR=$PWD "$PROGRAM" waits > out 2>&1 &
  program=$!
  wait_for test -s test.child.pid
  kill -$signal $program
  code=0
  wait $program || code=$?
  for file in *.pid; do wait_for is_gone "$file"; done
  if [ $signal = TERM ]; then
    [ $code = 143 ]
    [ "$(echo $(cat stopped))" = 'test api db' ]
    printed 'INTERRUPTED: received SIGTERM'
  fi
done
