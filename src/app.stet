// The state of the whole game. This module knows nothing about the terminal.
import ./attempt { Attempt, Command, Stars }
import ./chart { Chart, Site }
import ./force { Notation }
import ./replay { FrameNumber }
import ./wrecks

// The rules can be opened from any other screen, and go back to it.
pub type Screen = chart | dive | answer | rules(back_to: Screen)

// The ways to leave a dive that the player may be asked about first.
pub type Exit = restart | quit | move_to(Site)

// What an exit would throw away. `dive` is none if there's no dive to lose.
pub data Loss { dive: Progress?, stars: Int }
pub data Progress { turns: Size, has_typed_orders: Bool }

fn Loss.is_nothing(self) -> Bool { @dive is none and @stars == 0 }

pub type Question = leave(Exit) | see_answer

// `stars` has the best result at each wreck. `attempt` is at the site `moored`, and is kept while
// the player looks at the chart. `question` is waiting for a yes or a no.
pub type App {
  pub readonly screen: Screen = :chart,
  pub chart: Chart,
  pub readonly stars: Map<Site, Stars> = Map(),
  pub readonly attempt: Attempt,
  pub readonly replay_frame: FrameNumber = replay.last_frame,
  pub readonly question: Question? = none,
  pub readonly notation: Notation = :fractions,
  pub readonly has_quit: Bool = false,
  answers_seen: Set<Site> = Set(),
  moored: Site = :named(0),
}
  // Stars and answers are recorded against the wreck that is really being dived on.
  claim @attempt.wreck == @moored.wreck()

  // The rules are never opened from the rules.
  claim @screen is not :rules(:rules(_))

  // An answer is only on the screen once it counts as seen, and a dive there then knows it.
  claim if @screen is :answer | :rules(:answer) { @answers_seen.has(@moored) }
  claim if @answers_seen.has(@moored) { @attempt.knows_answer or @attempt.dive.is_over() }

  // Stars that are won stay. An answer stays seen, and its wreck can then only gain a first star.
  claim every method {
    every site: Site {
      (before, now) = ((old @stars).get(site) else 0, @stars.get(site) else 0)
      now >= before
        and if (old @answers_seen).has(site) { @answers_seen.has(site) and now <= max(before, 1) }
    }
  }

  // The game never ends with a star, or a dive to lose, unless the player was being asked about
  // quitting.
  claim every method {
    if @has_quit and not old @has_quit and old @question is not some(:leave(:quit)) {
      not (old @attempt).has_dive_to_lose()
        and every site: Site { ((old @stars).get(site) else 0) == 0 }
    }
  }

pub fn App.new() -> App {
  App { chart: Chart.new(), attempt: Attempt.new(wrecks.all[0]) }
}

pub fn App.best(self, site: Site) -> Stars { @stars.get(site) else 0 }

pub fn App.total_stars(self) -> Int { @stars.values().sum() }

pub fn App.open_water_stars(self) -> Int {
  @stars.filter_map((site, stars) => if site is :numbered(_, _) { stars } else { none }).sum()
}

// Dives on the highlighted wreck, or goes back to the dive there if it isn't over.
pub fn App.dive(edit self) {
  // If there's a dive to lose, it's kept, whichever wreck is chosen.
  claim if (old @attempt).has_dive_to_lose() {
    identical(@attempt, old @attempt) and @moored == old @moored
  }

  site = @chart.site() else return @chart.refuse()
  if site != @moored or @attempt.dive.is_over() { @request(:move_to(site)) } else { @show_dive() }
}

fn App.show_dive(edit self) {
  @chart.settle()
  @screen = :dive
}

// This decides both whether to ask and what the question says. Stars aren't saved, so quitting
// loses them.
pub fn App.loss_by(self, exit: Exit) -> Loss {
  progress = Progress {
    turns: @attempt.dive.log.size,
    has_typed_orders: @attempt.has_typed_orders(),
  }

  Loss {
    dive: if @attempt.has_dive_to_lose() { progress } else { none },
    stars: if exit is :quit { @total_stars() } else { 0 },
  }
}

pub fn App.request(edit self, exit: Exit) {
  // If there's something to lose, this only asks.
  spec has_star = not every site: Site { ((old @stars).get(site) else 0) == 0 }
  claim if (old @attempt).has_dive_to_lose() or (exit is :quit and has_star) {
    identical(self, App { ..old self, question: :leave(exit) })
  } else {
    @question == old @question and @has_left_by(exit)
  }

  if @loss_by(exit).is_nothing() { @leave(exit) } else { @question = :leave(exit) }
}

pub fn App.reply(edit self, is_yes: Bool) {
  require @question is not none

  // Saying no changes nothing, and saying yes does what was asked.
  claim if not is_yes { identical(self, App { ..old self, question: none }) }
  claim if is_yes and old @question is some(:leave(exit)) {
    @question is none and @has_left_by(exit)
  }

  if @question is some(question) and is_yes {
    match question {
      :leave(exit) => @leave(exit)
      :see_answer => @show_answer()
    }
  }

  @question = none
}

fn App.leave(edit self, exit: Exit) {
  proved require @question == :leave(exit) or @loss_by(exit).is_nothing()

  match exit {
    :restart => @start_dive(@moored)
    :quit => @has_quit = true
    :move_to(site) => {
      @chart.settle()
      @start_dive(site)
    }
  }
}

fn App.start_dive(edit self, site: Site) {
  (@moored, @attempt) = (site, Attempt.new(site.wreck(), @answers_seen.has(site)))
  @screen = :dive
}

// The first look at an answer costs stars, so it's asked about.
pub fn App.request_answer(edit self) {
  claim if not (old @answers_seen).has(@moored) {
    identical(self, App { ..old self, question: :see_answer })
  }

  if @answers_seen.has(@moored) { @show_answer() } else { @question = :see_answer }
}

fn App.show_answer(edit self) {
  @answers_seen.add(@moored)
  @attempt.learn_answer()
  @screen = :answer
}

pub fn App.close_answer(edit self) { @screen = :dive }

pub fn App.show_rules(edit self) {
  require @screen is not :rules(_)

  @screen = :rules(@screen)
}

pub fn App.close_rules(edit self) {
  if @screen is :rules(back_to) { @screen = back_to }
}

pub fn App.switch_notation(edit self) {
  // The dive, its orders, the selected bag and the stars stay as they were, as does all else.
  claim @notation != old @notation and identical(self, App { ..old self, notation: @notation })

  @notation = if @notation is :fractions { :decimals } else { :fractions }
}

// Once a wreck is cleared, the chart suggests the next one.
pub fn App.show_chart(edit self) {
  if @attempt.dive.is_cleared() { @chart.offer_next() }
  @screen = :chart
}

pub fn App.apply(edit self, command: Command) {
  turns = @attempt.dive.log.size
  @attempt.apply(command)
  if @attempt.dive.log.size > turns {
    @replay_frame = 0
    @stars[@moored] = max(@best(@moored), @attempt.stars())
  }
}

// Keys never wait for a replay.
pub fn App.is_replaying(self) -> Bool { @replay_frame < replay.last_frame }

pub fn App.advance_replay(edit self) {
  require @is_replaying()

  @replay_frame += 1
}

spec fn App.has_left_by(self, exit: Exit) -> Bool {
  is_fresh = @attempt.dive.log.is_empty() and @attempt.dive.stored == @attempt.dive.tank
  match exit {
    :restart => is_fresh
    :quit => @has_quit
    :move_to(site) => is_fresh and @moored == site and @screen is :dive
  }
}
