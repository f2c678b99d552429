// The variables that a process was started with.
import system

pub data Environment { variables: Map<Text, Text> }

// Parses the contents of /proc/PID/environ. Returns none if they're no longer an environment, as
// when a program has written its title over them.
pub fn parse(contents: [u8]) -> Environment? {
  var variables = Map<Text, Text>()
  if contents.is_empty() { return Environment { variables } }
  entries = try contents.strip_suffix([0])
  for entry in entries.split(0) {
    (name, value) = entry.cut('=')
    text = system.decode_file_name(try value)

    // If a name is repeated, getenv finds the first.
    _ = variables.get_or_insert(system.decode_file_name(name), text)
  }

  Environment { variables }
}

pub fn Environment.get(self, name: Str) -> Text? { @variables.get(name) }

// Returns a variable's value, unless it's unset or empty.
pub fn Environment.non_empty(self, name: Str) -> Text? {
  value = try @variables.get(name)
  if value.is_empty() { none } else { value }
}
