# Writes WAV headers for the scripts, which include this file.

# A number in this many bytes, low byte first.
field() { for at in $(seq 0 $(($2 - 1))); do printf "\\$(printf %o $(($1 >> 8 * at & 255)))"; done; }

# The plain header for this many channels at 48 kHz, and this many bytes of audio.
header() {
  printf RIFF; field $((36 + $2)) 4; printf 'WAVEfmt '; field 16 4
  field 1 2; field "$1" 2; field 48000 4; field $((96000 * $1)) 4; field $((2 * $1)) 2; field 16 2
  printf data; field "$2" 4
}

unknown_size=4294967295
