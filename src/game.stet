// The whole game as a value, which answers each line that the player types with text to print.
import ./command { General, Tying }
import ./design { Design }
import ./evidence { Checks }
import ./levels { Level }
import ./picture
import ./tiles { members }
import ./words { say }

pub type Game {
  levels: List<Level>,
  level: Size,
  design: Design,
  pub readonly is_over: Bool = false,
}

pub fn Game.new(levels: [Level], level: Size) -> Game {
  Game { levels: copy levels, level, design: Design(levels[level].round) }
}

pub fn Game.opening(self) -> Text { words.welcome + @introduction() }

pub fn Game.prompt(self) -> Str { "weave> " }

pub fn Game.respond(edit self, line: Str) -> Text {
  parsed = command.parse(line) catch mistake { return say(mistake.message) }
  match parsed {
    :general(action) => @run_general(action)
    :tying(action) => @run_tying(action)
    :repairing(_) => say("Nothing is erased yet. Tie your checks, and then type go.")
  }
}

fn Game.run_general(edit self, action: General) -> Text {
  match action {
    :show => @scene()
    :help => words.help
    :skip => @next_level()
    :quit => {
      @is_over = true
      if @level == 0 { "" } else { say("To come back here, start with --level {@level + 1}.") }
    }
  }
}

fn Game.run_tying(edit self, action: Tying) -> Text {
  match action {
    :tie(thread) => @design.tie([thread]) catch reason { return words.refusal(@design, reason) }
    :slide(pattern) => @design.slide(pattern) catch reason { return words.refusal(@design, reason) }
    :cut(checks) => {
      if @missing_check(checks) is some(complaint) { return complaint }
      for index in reverse members(checks) { @design.cut(index) }
    }
    :clear => @design = Design(@design.round)
    :tip => return say(@levels[@level].tip)
    :go => return say("The opponent isn't here yet.")
  }

  @scene()
}

fn Game.missing_check(self, checks: Checks) -> Text? {
  highest = checks.bit_width()
  if highest > @design.threads.size { say("There's no check {highest}.") } else { none }
}

fn Game.next_level(edit self) -> Text {
  if @level + 1 == @levels.size {
    @is_over = true
    return say("That was the last round. Thanks for playing.")
  }

  @level += 1
  @design = Design(@levels[@level].round)
  @introduction()
}

fn Game.introduction(self) -> Text {
  level = @levels[@level]
  heading = "Level {@level + 1} of {@levels.size}: {level.title}"
  "\n══ {heading} ══\n{words.terms(level.round)}\n{picture.of_design(@design)}\n"
    + say("Tie a check, as in tie a-c, and type go when you're ready.")
}

fn Game.scene(self) -> Text { "\n{picture.of_design(@design)}\n{words.supplies(@design)}" }
