// Answers each line that the player types. It uses no ports, so tests can play whole contests.
import ./board
import ./command { Command }
import ./contest { Contest }
import ./course { Course }
import ./market { OutOfReach }
import ./promise
import ./rival { Declined }
import ./road { Window, window_count }
import ./sale { BadErrand, Errand, Refusal, Step }
import ./words

// Why a command can't be carried out, in words for the player.
type Refused { message: Text }

pub type Session {
  pub readonly contest: Contest,
  has_quit: Bool = false,
  warned_of: Command? = none,  // the last line, if it was answered with a warning
}

pub fn Session.new(take contest: Contest) -> Session { Session { contest } }

pub fn Session.is_over(self) -> Bool { @has_quit or @contest.market.is_closed() }

pub fn Session.opening(self) -> List<Text> {
  [words.introduction, "", words.help] + board.draw(@contest)
}

pub fn Session.closing(self) -> List<Text> {
  market = @contest.market
  last_line = if market.is_closed() {
    words.verdict(market)
  } else {
    "You left on turn {market.turn}."
  }

  words.standings(market) + [last_line]
}

// The reply is the news, then the command's own answer, and then the board if time has passed.
pub fn Session.respond(edit self, line: Str) -> List<Text> {
  proved require not @is_over()
  claim terminates

  warned_of = @warned_of.take()
  order = command.parse(line) catch mistake { return [mistake.message] }
  turn_before = @contest.market.turn
  news_before = @contest.news.size
  answer = (if warned_of == order { @obey(order) } else { @obey_or_warn(order) }) catch refused {
    [refused.message]
  }

  market = @contest.market
  var lines = @contest.news[news_before..].map(news => {
    "Turn {news.turn}: {words.event(market, news.event)}"
  })

  lines.append(answer)
  if market.turn > turn_before and not @is_over() { lines.append(board.draw(@contest)) }
  lines
}

// Only a command that goes through can be warned of, and a booking's deadline isn't known until it
// does. So this carries it out, and then takes it back if its promise clashes with another.
fn Session.obey_or_warn(edit self, order: Command) -> List<Text> {
  proved require not @is_over() and @warned_of is none

  // Without a warning, a new promise can be kept along with any one that you hold.
  claim if succeeds and @warned_of is none and order is :hire(_, window, _) | :accept(window) {
    every other in 0..window_count { not promise.is_clash(@contest.market, window, other) }
  }

  // A warning is only given for a clash, and changes nothing in the contest.
  claim if @warned_of is not none {
    @warned_of == order
      and promise.first_clash returned some(_)
      and identical(@contest, old @contest)
  }

  (:hire(_, window, _) | :accept(window)) = order else return @obey(order)
  earlier = copy @contest
  answer = @obey(order)
  held = promise.first_clash(@contest.market, window) else return answer
  @contest = earlier
  @warned_of = order
  [words.clash_warning(held)]
}

fn Session.obey(edit self, order: Command) -> List<Text> {
  proved require not @is_over()

  match order {
    :deal(step, window) => @deal(step, window)
    :chase(window) => @chase(window)
    :walk(goal) => {
      if @contest.market.place(:you) == goal { return ["You're already there."] }
      while @contest.market.place(:you) != goal {
        decreases @contest.market.road.closing_turn() - @contest.market.turn

        @contest.walk(goal)
        if @should_pause() { break }
      }
    }
    :wait(turns) => for _ in 0..turns {
      @contest.stand()
      if @should_pause() { break }
    }
    :accept(window) => @contest.accept(window) catch _ {
      fail Refused { message: "Nobody is asking you to collect at {road.window_name(window)}." }
    }
    :ask(window) => return @ask(window)
    :hire(runner, window, cut) => @hire(window, Errand { runner, cut })
    :look => return board.draw(@contest)
    :help => return [words.help]
    :quit => @has_quit = true
  }

  []
}

// A command that takes several turns stops for a new call, which would otherwise go unanswered.
fn Session.should_pause(self) -> Bool {
  @is_over()
    or @contest.news.any(news => news.turn == @contest.market.turn and news.event is :called(_))
}

fn Session.deal(edit self, step: Step, window: Window) {
  proved require not @is_over()

  @contest.deal(step, window) catch failure {
    message = match failure {
      OutOfReach(_) => words.out_of_reach(@contest.market, window)
      Refusal(reason) => words.refusal(reason, window)
    }

    fail Refused { message }
  }
}

// Follows the table's course through the sale, and takes its next step, unless a rival gets in
// first.
fn Session.chase(edit self, window: Window) {
  proved require not @is_over()

  loop {
    decreases @contest.market.road.closing_turn() - @contest.market.turn

    market = @contest.market
    route = Course.choose(market, window) catch reason {
      fail Refused { message: words.refusal(reason, window) }
    }

    meeting = route.spots.first()
      else fail Refused { message: "You can't catch up with {road.window_name(window)}." }
    if meeting.turn == market.turn { return @deal(route.visit.step, window) }
    @contest.walk(meeting.place)
    if @should_pause() { return }
  }
}

fn Session.ask(edit self, window: Window) -> List<Text> {
  answers = @contest.ask(window) catch reason {
    fail Refused { message: words.bad_errand(@contest.market, reason, window) }
  }

  lines = answers.map(((rival, answer)) => words.quote(rival, answer, window))
  has_price = answers.any(((_, answer)) => answer is not none)
  if has_price and @contest.market.are_you_leading() { [words.lead_remark] + lines } else { lines }
}

fn Session.hire(edit self, window: Window, errand: Errand) {
  @contest.hire(window, errand) catch failure {
    message = match failure {
      BadErrand(reason) => words.bad_errand(@contest.market, reason, window)
      Declined(reason) => words.declined(errand.runner, reason, window)
    }

    fail Refused { message }
  }
}
