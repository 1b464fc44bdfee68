# For scripts that release programs as a user would. They run at the top of the package.

package=$PWD
outside=$(mktemp -d)
trap 'rm -rf "$outside"' EXIT

# How many seconds a release may take. This leaves room for the scripts that run beside it, and
# the scripts in slow/ hold it to a minute.
time_limit=240

# Adding the package is slow, so each program gets a copy of this project.
(
  cd "$outside"
  stet new empty tool empty
  cd empty
  stet add "$package" shop/blocksort
) > "$outside/log" 2>&1 || { cat "$outside/log"; exit 1; }

# Releases the program that's on standard input, runs it, and compares what it prints. It has a
# project of its own, and an empty cache, as on a machine that has never built it.
release() {
  name=$1 expected=$2
  project=$outside/$name
  cp -R "$outside/empty" "$project"
  cat > "$project/src/main.stet"

  start=$(date +%s)
  if ! (cd "$project" && STET_CACHE=$project.cache stet release --time-limit "$time_limit") \
    > "$outside/log" 2>&1
  then
    cat "$outside/log"
    echo "$name: it can't be released"
    exit 1
  fi

  echo "$name: released in $(($(date +%s) - start)) s"

  # Stet saves each proof that took a long search. One that only just passes for this program may
  # not for another key, and then that release goes on for minutes. This doesn't depend on the clock.
  if [ -d "$project/proofs/found" ]; then
    ls "$project/proofs/found"
    echo "$name: those proofs took a long search, so give them a step"
    exit 1
  fi

  printed=$("$project/out/main")
  if [ "$printed" != "$expected" ]; then
    echo "$name: it printed $printed, and not $expected"
    exit 1
  fi
}
