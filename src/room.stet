// The room's panels and their ports.
import unicode
import ./cabling { Ends, FoundEnds, Port, key_of, unknown_end }
import ./sheet { BadLine }

// `panel` is the start of the port's full name, up to and including the colon.
data Listing { panel: Text, port: Port }

// Ports are found by the `key_of` of their full names. `panel_keys` has the `key_of` of each
// listing's `panel`.
pub type Room { ports: Map<Text, Listing>, panel_keys: Set<Text> }

// Reads a CSV file that has a row for each port.
pub fn Room.read(text: Str) -> Room {
  var ports = Map<Text, Listing>(), panel_keys = Set<Text>()
  sheet.each_row(text, ["panel", "port"], (line, cells) => {
    name = full_name(cells[0], cells[1])
    key = key_of(name)
    if ports.has(key) { fail BadLine { line, problem: "{name} is listed twice" } }
    panel = full_name(cells[0], "")
    _ = panel_keys.add(key_of(panel))
    ports[key] = Listing { panel, port: name }
  })

  Room { ports, panel_keys }
}

// A full name is typed as one word, so an underscore stands for any space in it.
pub fn full_name(panel: Str, port: Str) -> Text { "{one_word(panel)}:{one_word(port)}" }

fn one_word(name: Str) -> Text { unicode.words(name).join("_") }

// Returns the port that has this full name, whatever its case and its dashes.
pub fn Room.find(self, name: Str) -> Port? { @ports.get(key_of(name))?.port }

// Returns the ports whose names begin like this. If there's a choice, a panel that isn't typed in
// full yet stands for its ports.
pub fn Room.completions(self, typed: Str) -> List<Text> {
  prefix = key_of(typed)
  var choices = Map<Text, Text>(), ports = List<Text>()
  for key, listing in @ports {
    if key.starts_with(prefix) {
      is_panel_typed = prefix.starts_with(key_of(listing.panel))
      choice = if is_panel_typed { listing.port } else { listing.panel }
      _ = choices.get_or_insert(key_of(choice), choice)
      ports.push(listing.port)
    }
  }

  if choices.size > 1 { choices.values() } else { ports }
}

// Returns the panels whose names begin like this, each with its colon.
pub fn Room.panel_completions(self, typed: Str) -> List<Text> {
  prefix = key_of(typed)
  var choices = Map<Text, Text>()
  for _, listing in @ports {
    key = key_of(listing.panel)
    if key.starts_with(prefix) { _ = choices.get_or_insert(key, listing.panel) }
  }

  choices.values()
}

// `name` is spelled as in the panel's first row, and has no colon added.
pub data Panel { name: Text, ports: Set<Port> }

fn Panel.spelled_out(self, short: Str) -> Text { "{@name}{short}" }

// A row of the panels has this port, and this panel's name, whatever its case and its dashes.
pub spec fn Room.lists_under(self, name: Str, port: Port) -> Bool {
  any listing in @ports.values() {
    listing.port == port and key_of(listing.panel) == key_of(full_name(name, ""))
  }
}

// Returns the panel that has this name, whatever its case and its dashes.
pub fn Room.panel(self, name: Str) -> Panel? {
  // It has no port that's listed under another panel.
  claim if result is some(panel) {
    every port in panel.ports { @lists_under(name, port) }
  }

  key = key_of(full_name(name, ""))
  listings = @ports.values().filter(listing => key_of(listing.panel) == key)
  Panel {
    name: (try listings.first()).panel.trim_suffix(":"),
    ports: Set.of(listings.map(listing => listing.port)),
  }
}

// Whether `panel` would find this name, which it takes much longer to say.
pub fn Room.has_panel(self, name: Str) -> Bool { @panel_keys.has(key_of(full_name(name, ""))) }

// Whether the text ends in a panel's name, with or without a colon. The name needn't begin a word.
pub fn Room.has_panel_at_end_of(self, text: Str) -> Bool {
  key = key_of(one_word(text))
  with_colon = "{key}:"
  @panel_keys.any(panel => key.ends_with(panel) or with_colon.ends_with(panel))
}

// The word is this port's full name. Or else it's nobody's, and is the short name of this port, on
// the current panel.
pub spec fn Room.means(self, word: Str, current: Panel?, port: Port) -> Bool {
  if @find(word) is some(named) { return port == named }
  word.starts_with(":")
    and current is some(panel)
    and panel.ports.has(port)
    and @find("{panel.name}{word}") == port
}

// Returns the port that a typed word names. That's its full name, or else a colon and the name of
// one of the current panel's ports.
pub fn Room.find_at(self, word: Str, current: Panel?) -> Port? {
  claim every port: Port { (result == port) == @means(word, current, port) }

  if @find(word) is some(port) { return port }
  if not word.starts_with(":") { return none }
  panel = try current
  port = try @find(panel.spelled_out(word))

  // Names may have colons in them, so PP and :2:1 could spell a port of the panel PP:2.
  if panel.ports.has(port) { port } else { none }
}

// Returns the current panel's ports, in their short form, that begin like this. One that would be
// read as another port's full name is left out.
pub fn Room.short_completions(self, typed: Str, current: Panel?) -> List<Text> {
  panel = current else return []
  if not typed.starts_with(":") { return [] }
  prefix = key_of(typed)
  var choices = List<Text>()
  for _, listing in @ports {
    if not panel.ports.has(listing.port) { continue }
    short = ":{listing.port.trim_prefix(listing.panel)}"
    if key_of(short).starts_with(prefix) and @find(short) is none { choices.push(short) }
  }

  choices
}

pub type BadEnds = unknown_port(Text) | no_panel(short: Text) | same_port(Port)

// Says what's wrong with ends that the technician typed, where an unknown name may be a short one.
pub fn BadEnds.as_typed_at(self, current: Panel?) -> BadEnds {
  if self is :unknown_port(word) and word.starts_with(":") {
    if current is some(panel) { :unknown_port(panel.spelled_out(word)) } else { :no_panel(word) }
  } else {
    self
  }
}

pub fn BadEnds.message(self) -> Text {
  match self {
    :unknown_port(name) => "the room has no port {name}"
    :no_panel(short) => "type at PANEL before {short}"
    :same_port(port) => "both ends are {port}"
  }
}

// Returns the ends that have these names, which are full ones unless there's a current panel.
pub fn Room.ends(self, one: Str, other: Str, current: Panel? = none) -> Ends {
  // Any two different ports of the room are accepted, and they are the ends.
  claim if @find_at(one, current) is some(one_port)
      and @find_at(other, current) is some(other_port)
      and one_port != other_port {
    succeeds and result.has(one_port) and result.has(other_port)
  } else {
    fails
  }

  first = @find_at(one, current) else fail BadEnds.unknown_port(one)
  second = @find_at(other, current) else fail BadEnds.unknown_port(other)
  Ends.between(first, second) else fail BadEnds.same_port(first)
}

// Returns the ends that a jumper's last two words name, of which the second may be unknown.
pub fn Room.found_ends(self, one: Str, other: Str, current: Panel? = none) -> FoundEnds {
  if other != unknown_end { return :both(@ends(one, other, current)) }
  :one(@find_at(one, current) else fail BadEnds.unknown_port(one))
}

// Two names that are accepted in one order are accepted in the other, as the same ends.
pub proof fn either_name_may_come_first(room: Room, one: Str, other: Str, current: Panel?) {
  claim if room.ends(one, other, current) returns ends { room.ends(other, one, current) == ends }
}
