# For scripts that release programs as a user would. They run at the top of the package.
#
# Each script sets `time_limit`, which is how many seconds a release may take. Those in slow/ hold it
# to a minute. Those in test/ leave room for the scripts that run beside them.

package=$PWD
outside=$(mktemp -d)
trap 'rm -rf "$outside"' EXIT

# Adding the package is slow, so each program gets a copy of this project.
(
  cd "$outside"
  stet new empty tool empty
  cd empty
  stet add "$package" shop/blocksort
) > "$outside/log" 2>&1 || { cat "$outside/log"; exit 1; }

# Says what's wrong with the latest release, shows its source, and ends the script.
fail() {
  echo "$name: $1. This is its source:"
  cat "$project/$file"
  exit 1
}

# Saves standard input as the named file, and runs `stet release` with the remaining arguments. It has
# a project of its own, and an empty cache, as on a machine that has never built it.
release_afresh() {
  name=$1 file=$2
  shift 2
  project=$outside/$name
  cp -R "$outside/empty" "$project"
  cat > "$project/$file"

  start=$(date +%s)
  if ! (cd "$project" && STET_CACHE=$project.cache stet release "$@" --time-limit "$time_limit") \
    > "$outside/log" 2>&1
  then
    cat "$outside/log"
    fail "it can't be released"
  fi

  echo "$name: released in $(($(date +%s) - start)) s"

  # Stet saves each proof that took a long search. One that only just passes for this program may
  # not for another key, and then that release goes on for minutes. This doesn't depend on the clock.
  if [ -d "$project/proofs/found" ]; then
    ls "$project/proofs/found"
    fail "those proofs took a long search, so give them a step"
  fi
}

# Releases the program that's on standard input, runs it, and compares what it prints.
release() {
  name=$1 expected=$2
  release_afresh "$name" src/main.stet

  printed=$("$project/out/main")
  [ "$printed" = "$expected" ] || fail "it printed $printed, and not $expected"
}

languages='c js python rust go swift kotlin'

# Releases the library that's on standard input for each of the given languages, in the folder
# NAME_LANGUAGE.
release_library() {
  library=$1
  shift
  cat > "$outside/library"
  for language in "$@"; do
    release_afresh "${library}_$language" src/dock.stet --lib "$language" src/dock.stet -o dist \
      < "$outside/library"
  done
}
