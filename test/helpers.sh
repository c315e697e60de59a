# What the scripts beside this file share. It has no #! line, so it isn't run as a test itself.

# Fails unless a line of the file `out` matches this regular expression.
expect_line() {
  grep -qE -- "$1" out || { echo "expected a line like '$1', but got:"; tail -n 20 out; exit 1; }
}
