// The state of the whole game. This module knows nothing about the terminal.
import ./attempt { Attempt }
import ./wrecks

pub type App { pub attempt: Attempt }

pub fn App.new() -> App { App { attempt: Attempt.new(wrecks.all[0]) } }
