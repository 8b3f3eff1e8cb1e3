# Prints a site's JSON. The script may set mains_hz, and defines these functions:
#   put_gauge(g)  puts a gauge's fields, apart from its name
#   put_round(r)  puts a round's fields, apart from its name and its loads
#   load(g, r)    returns the microstrain on a gauge, or "" to leave it out of the round

# Starts a field of an object, or an item of a list if the name is "".
function start_value(name) {
  printf "%s%s", separator, (name == "" ? "" : "\"" name "\": ")
  separator = ", "
}

function put(name, value, decimals) { start_value(name); printf "%." (decimals + 0) "f", value }
function put_text(name, text) { start_value(name); printf "\"%s\"", text }
function put_true(name) { start_value(name); printf "true" }
function open_bracket(name, bracket) { start_value(name); printf "%s", bracket; separator = "" }
function close_bracket(bracket) { print bracket; separator = ", " }

function put_loads(r,  g) {
  open_bracket("load", "{")
  for (g = 1; g <= gauges; g++) if (load(g, r) != "") put("g" g, load(g, r), 4)
  close_bracket("}")
}

function put_site(  g, r) {
  open_bracket("", "{")
  if (mains_hz) put("mains_hz", mains_hz)

  open_bracket("gauges", "[")
  for (g = 1; g <= gauges; g++) {
    open_bracket("", "{")
    put_text("name", "g" g)
    put_gauge(g)
    close_bracket("}")
  }
  close_bracket("]")

  open_bracket("rounds", "[")
  for (r = 1; r <= rounds; r++) {
    open_bracket("", "{")
    put_text("name", "r")
    put_round(r)
    put_loads(r)
    close_bracket("}")
  }
  close_bracket("]")
  close_bracket("}")
}

BEGIN { put_site() }
