# What every script here uses to run the built program, $PROGRAM, and to check its words.
set -eu

fail() {
  echo "$1"
  exit 1
}

# Takes the exit code to expect, and then the arguments. What's printed goes to the files out and
# err, unless $output names another in place of out.
leaper() {
  wanted=$1
  shift
  ran=$(echo "$*" | cut -c 1-200) code=0
  "$PROGRAM" "$@" > "${output:-out}" 2> err || code=$?
  [ "$code" = "$wanted" ] || fail "$ran: exit code $code, not $wanted: $(head -c 200 err)"
}

has_words() {
  grep -qF -- "$2" "$1" || fail "expected '$2' in: $(tail -n 5 "$1" | cut -c 1-200)"
}

printed() { has_words out "$1"; }
complained() { has_words err "$1"; }

# Takes some seconds, and then a command. It's the processor's time that's limited, so that a busy
# machine doesn't fail the test.
within() (
  ulimit -t "$1"
  shift
  "$@"
)
