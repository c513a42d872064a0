# What the scripts share. It has no #! line, so it isn't run as a test.

# `exits_with 3 COMMAND...` runs the command, and fails unless it exits with 3. Callers often
# redirect the command's standard error, so the complaint goes to a copy of the script's own.
exec 9>&2
exits_with() {
  wanted_code=$1
  shift
  code=0
  "$@" || code=$?
  if [ "$code" != "$wanted_code" ]; then
    echo "$* exited with $code, and not with $wanted_code" >&9
    return 1
  fi
}
