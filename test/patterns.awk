# Prints `count` varied patterns in the standard layout, and the same ones with any awk.
function below(n) {
  state = state * 16807 % 2147483647
  return state % n
}

BEGIN {
  state = 1
  split("kick snare clap rim tom hat open crash", voices)
  for (n = 1; n <= count; n++) {
    if (n > 1) print ""
    printf "pattern Take %d\ntempo %d\nswing %d\n", n, 30 + below(271), 50 + below(26)
    size = below(2) ? 16 : 1 + below(16)
    for (v = 1; v <= 8; v++) {
      if (v > 1 && below(3) == 0) continue
      symbols = below(8) ? "...oxX" : "XXXXXX"
      steps = "X"
      for (s = 1; s < size; s++) steps = steps substr(symbols, 1 + below(6), 1)
      printf "%-6s%s\n", voices[v], steps
    }
  }
}
