# What the scripts share. They read it with `.`, and it isn't a test itself.

# The arguments are the exit code to expect, and a command. Its messages go to the file err.
exits() {
  wanted=$1
  shift
  code=0
  "$PROGRAM" "$@" 2> err || code=$?
  test "$code" = "$wanted"
}

# trips.pp has to be the archive that `pack` makes of these files.
same_as_packed() {
  "$PROGRAM" pack "$@" -o packed.pp
  cmp trips.pp packed.pp
}
