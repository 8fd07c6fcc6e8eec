// Puts the package's answers into words, for tests to compare.
import hyperpath { Assignment, LineLoad, Loads, Strategy }

// Describes a node's choices, as in "0: 1/2, 1: 1/2".
pub fn choices(strategy: Strategy, at: Str) -> Text {
  strategy.choices(at).map(choice => "{choice.edge}: {choice.chance}").join(", ")
}

// Describes a node's advice, as in "edge 0 to C: 1/3, Red to C: 2/3".
pub fn advice(strategy: Strategy, at: Str) -> Text {
  strategy.advice(at)
    .map(move => match move.way {
      :edge(id) => "edge {id} to {move.to}: {move.chance}"
      :line(name) => "{name} to {move.to}: {move.chance}"
    })
    .join(", ")
}

// Describes a line's load, as in "on [6, 0], off [0, 6], riding [6]".
pub fn line_load(line: LineLoad) -> Text { "on {line.on}, off {line.off}, riding {line.riding}" }

pub fn load(loads: Loads, name: Str) -> Text { line_load(loads.by_line[name]) }

pub fn rounded(loads: Loads, name: Str) -> Text { line_load(loads.by_line[name].rounded()) }

// Describes the nodes' counts, as in "A 6, B 0".
pub fn counts(loads: Loads) -> Text {
  loads.by_node.keys().sorted().map(name => "{name} {loads.by_node[name]}").join(", ")
}

pub fn totals(answer: Assignment) -> Text {
  "waiting {answer.waiting_minutes}, riding {answer.riding_minutes}, "
    + "walking {answer.walking_minutes}, boardings {answer.boardings}"
}

// Returns what's said by each of the six calls that take a name, if it refuses this one.
pub fn refusals(strategy: Strategy, name: Str, travelers: Int) -> List<Text> {
  var messages = List<Text>()
  _ = strategy.expected_minutes(name) catch e { messages.push("{e}") }
  _ = strategy.wait_minutes(name) catch e { messages.push("{e}") }
  _ = strategy.advice(name) catch e { messages.push("{e}") }
  _ = strategy.choices(name) catch e { messages.push("{e}") }
  _ = strategy.spread([(name, travelers)]) catch e { messages.push("{e}") }
  _ = strategy.loads([(name, travelers)]) catch e { messages.push("{e}") }
  messages
}
