// The program's state. This module knows nothing about the screen.

// The bytes are frozen because the state is copied at every key.
pub type App { pub readonly name: Text, pub readonly bytes: Frozen<List<u8>> }

pub fn App.new(name: Str, take bytes: List<u8>) -> App { App { name, bytes: Frozen.of(bytes) } }
