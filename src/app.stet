// The state of the whole game. This module knows nothing about the terminal.
import ./attempt { Attempt, Command, Stars }
import ./replay { FrameNumber }
import ./wrecks

pub type Screen = chart | dive

// `stars` has the best result at each wreck. `attempt` is at the wreck whose position is `moored`,
// and is kept while the player looks at the chart.
pub type App {
  pub readonly screen: Screen = :chart,
  pub is_reading_rules: Bool = false,
  pub readonly highlighted: Size = 0,
  pub readonly stars: List<Stars>,
  pub readonly attempt: Attempt,
  pub readonly replay_frame: FrameNumber = replay.last_frame,
  moored: Size = 0,
}

pub fn App.new() -> App {
  App { stars: List.filled(wrecks.all.size, 0), attempt: Attempt.new(wrecks.all[0]) }
}

pub fn App.highlight(edit self, wreck: Size) {
  require wreck < wrecks.all.size

  @highlighted = wreck
}

// Dives on the highlighted wreck, or goes back to the dive there if it isn't over.
pub fn App.dive(edit self) {
  if @highlighted != @moored or @attempt.dive.is_over() {
    @moored = @highlighted
    @restart()
  }

  @screen = :dive
}

pub fn App.restart(edit self) { @attempt = Attempt.new(wrecks.all[@moored]) }

// Once a wreck is cleared, the chart suggests the next one.
pub fn App.show_chart(edit self) {
  if @attempt.dive.is_cleared() and @moored + 1 < wrecks.all.size { @highlighted = @moored + 1 }
  @screen = :chart
}

pub fn App.apply(edit self, command: Command) {
  turns = @attempt.dive.log.size
  @attempt.apply(command)
  if @attempt.dive.log.size > turns { @replay_frame = 0 }
  @stars[@moored] = max(@stars[@moored], @attempt.stars())
}

// Keys never wait for a replay.
pub fn App.is_replaying(self) -> Bool { @replay_frame < replay.last_frame }

pub fn App.advance_replay(edit self) {
  require @is_replaying()

  @replay_frame += 1
}
