# Helpers for the shell scripts. This has no #! line, so it isn't run as a test.

describe_files() {
  ls -l
  for file in *; do
    if [ -f "$file" ]; then cksum "$file"; fi
  done
}

# expect_refused PATTERN ARGUMENTS
# Expects the program to exit with 2 and an error that matches, and to change no file in this
# folder. The arguments are read as a shell would read them, so they may redirect standard input.
expect_refused() {
  before=$(describe_files)
  code=0
  errors=$(eval "timeout 10 \"\$PROGRAM\" $2" 2>&1 > /dev/null) || code=$?
  [ "$(describe_files)" = "$before" ] || { echo "a file was changed by: $2"; exit 1; }
  [ "$code" = 2 ] && echo "$errors" | grep -q "$1" || { echo "not refused: $2"; exit 1; }
}
