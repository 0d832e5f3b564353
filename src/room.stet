// The room's panels and their ports.
import unicode
import ./cabling { Ends, FoundEnds, Port, key_of }
import ./sheet { BadLine }

// A row of the panels: the panel's name as that row spells it, and the port's full name.
data Listing { panel: Text, port: Port }

// A full name is typed as one word, so an underscore stands for any space in it.
fn Listing.new(panel_cell: Str, port_cell: Str) -> Listing {
  panel = one_word(panel_cell)
  port = "{panel}:{one_word(port_cell)}"
  Listing { panel, port }
}

// `name` is spelled as in the panel's first row.
pub data Panel { name: Text, ports: Set<Port> }

// Ports are found by the `key_of` of their full names, and panels by that of their names.
pub type Room { ports: Map<Text, Listing> = Map(), panels: Map<Text, Panel> = Map() }
  claim every key, panel in @panels {
    every port in panel.ports {
      any listing in @ports.values() { listing.port == port and key_of(listing.panel) == key }
    }
  }

// Reads a CSV file that has a row for each port.
pub fn Room.read(text: Str) -> Room {
  var room = Room {}
  sheet.each_row(text, ["panel", "port"], (line, cells) => {
    room.add(Listing.new(cells[0], cells[1]), line)
  })

  room
}

fn Room.add(edit self, take listing: Listing, line: Int) {
  key = key_of(listing.port)
  if @ports.has(key) {
    fail BadLine { line, problem: "{listing.port} is listed twice" }
  }

  edit panel = @panels.get_or_insert_by(key_of(listing.panel), () => Panel {
    name: listing.panel,
    ports: Set(),
  })

  _ = panel.ports.add(listing.port)
  @ports[key] = listing
}

pub fn full_name(panel: Str, port: Str) -> Port { Listing.new(panel, port).port }

fn one_word(name: Str) -> Text { unicode.words(name).join("_") }

// Returns the port that has this full name, whatever its case and its dashes.
pub fn Room.find(self, name: Str) -> Port? { @ports.get(key_of(name))?.port }

// A row of the panels has this port, and this panel's name, whatever its case and its dashes.
pub spec fn Room.lists_under(self, name: Str, port: Port) -> Bool {
  any listing in @ports.values() {
    listing.port == port and key_of(listing.panel) == key_of(one_word(name))
  }
}

// Tab puts a colon after a panel's name, so the name may be typed with or without one.
fn with_tab_colon(name: Str) -> Text { "{name}:" }

fn without_tab_colon(typed: Str) -> Str { typed.trim_suffix(":") }

// Returns the panel that a typed word names, whatever its case and its dashes. A panel whose own
// name ends in a colon comes first.
pub fn Room.panel(self, typed: Str) -> read Panel? {
  from self

  // It has no port that's listed under another panel.
  claim if result is some(panel) {
    (every port in panel.ports { @lists_under(typed, port) })
      or (every port in panel.ports { @lists_under(typed.trim_suffix(":"), port) })
  }

  @panels.get(key_of(one_word(typed))) else @panels.get(key_of(one_word(without_tab_colon(typed))))
}

pub data NoSuchPanel { typed: Text }

pub fn NoSuchPanel.message(self) -> Text { "the room has no panel {without_tab_colon(@typed)}" }

pub fn Room.find_panel(self, typed: Str) -> read Panel {
  from self

  @panel(typed) else fail NoSuchPanel { typed }
}

// Whether the text ends in a word that `panel` would find. That needn't follow a space.
pub fn Room.has_panel_at_end_of(self, text: Str) -> Bool {
  typed = key_of(one_word(text))
  bare = without_tab_colon(typed)
  @panels.any((key, _) => typed.ends_with(key))
    or (bare != typed and @panels.any((key, _) => bare.ends_with(key)))
}

// Returns the ports whose names begin like this. If there's a choice, a panel that isn't typed in
// full yet stands for its ports.
pub fn Room.completions(self, typed: Str) -> List<Text> {
  prefix = key_of(typed)
  var choices = Map<Text, Text>(), ports = List<Text>()
  for key, listing in @ports {
    if key.starts_with(prefix) {
      panel = with_tab_colon(listing.panel)
      panel_key = key_of(panel)
      if prefix.starts_with(panel_key) {
        _ = choices.get_or_insert(key, listing.port)
      } else {
        _ = choices.get_or_insert(panel_key, panel)
      }

      ports.push(listing.port)
    }
  }

  if choices.size > 1 { choices.values() } else { ports }
}

// Returns the panels whose names begin like this, each with its colon.
pub fn Room.panel_completions(self, typed: Str) -> List<Text> {
  prefix = key_of(typed)
  @panels.filter_map((key, panel) => {
    if with_tab_colon(key).starts_with(prefix) { with_tab_colon(panel.name) } else { none }
  })
}

// Returns the current panel's ports, in their short form, that begin like this. One that would be
// read as another port's full name is left out.
pub fn Room.short_completions(self, typed: Str, current: Panel?) -> List<Text> {
  panel = current else return []
  if not typed.starts_with(":") { return [] }
  prefix = key_of(typed)
  var choices = List<Text>()
  for _, listing in @ports {
    if not panel.ports.has(listing.port) { continue }
    short = listing.port.trim_prefix(listing.panel)
    if key_of(short).starts_with(prefix) and @is_short(short) { choices.push(short) }
  }

  choices
}

pub type BadEnds = unknown_port(Text) | no_panel(short: Text) | same_port(Port)

pub fn BadEnds.message(self) -> Text {
  match self {
    :unknown_port(name) => "the room has no port {name}"
    :no_panel(short) => "type at PANEL before {short}"
    :same_port(port) => "both ends are {port}"
  }
}

pub fn Room.port(self, name: Str) -> Port { @find(name) else fail BadEnds.unknown_port(name) }

fn ends_between(first: Port, second: Port) -> Ends {
  Ends.between(first, second) else fail BadEnds.same_port(first)
}

// Returns the ends that have these full names. A file has no short ports.
pub fn Room.ends(self, one: Str, other: Str) -> Ends {
  // Any two different ports of the room are accepted, and they are the ends.
  claim if @find(one) is some(one_port)
      and @find(other) is some(other_port)
      and one_port != other_port {
    succeeds and result.has(one_port) and result.has(other_port)
  } else {
    fails
  }

  ends_between(@port(one), @port(other))
}

// Whether a typed word stands for a port of the current panel, and isn't any port's full name.
pub fn Room.is_short(self, word: Str) -> Bool { word.starts_with(":") and @find(word) is none }

// The word is this port's full name. Or else it's nobody's, and is the short name of this port, on
// the current panel.
pub spec fn Room.means(self, word: Str, current: Panel?, port: Port) -> Bool {
  if @find(word) is some(named) { return port == named }
  word.starts_with(":")
    and current is some(panel)
    and panel.ports.has(port)
    and @find("{panel.name}{word}") == port
}

// Returns the port that a typed word names. That's its full name, or else a colon and the name of
// one of the current panel's ports.
pub fn Room.typed_port(self, word: Str, current: Panel?) -> Port {
  claim every port: Port { (succeeds and result == port) == @means(word, current, port) }

  if not @is_short(word) { return @port(word) }
  panel = current else fail BadEnds.no_panel(word)
  name = "{panel.name}{word}"
  port = @port(name)

  // Names may have colons in them, so PP and :2:1 could spell a port of the panel PP:2.
  if not panel.ports.has(port) { fail BadEnds.unknown_port(name) }
  port
}

// Returns the ends that typed words name. `other` is none if that end hasn't been traced.
pub fn Room.typed_ends(self, one: Str, other: Str?, current: Panel?) -> FoundEnds {
  // Any port of the room is accepted, and any two different ones, and they are the ends.
  claim if @typed_port(one, current) returns one_port and other is none {
    succeeds and result == :one(one_port)
  } else if @typed_port(one, current) returns one_port
      and other is some(word)
      and @typed_port(word, current) returns other_port
      and one_port != other_port {
    succeeds and result is :both(ends) and ends.has(one_port) and ends.has(other_port)
  } else {
    fails
  }

  first = @typed_port(one, current)
  second = @typed_port(other else return :one(first), current)
  :both(ends_between(first, second))
}

// Two names that are accepted in one order are accepted in the other, as the same ends.
pub proof fn either_name_may_come_first(room: Room, one: Str, other: Str, current: Panel?) {
  claim if room.ends(one, other) returns ends { room.ends(other, one) == ends }
  claim if room.typed_ends(one, other, current) returns ends {
    room.typed_ends(other, one, current) == ends
  }
}
