// Reads what the player types.
import ./road { Place, Window, window_count }
import ./sale { Seller, Step }

pub type Turns = Int where it >= 1

pub type Command =
  | deal(Step, Window)
  | chase(Window)
  | walk(Place)
  | wait(Turns)
  | ask(Window)
  | hire(Seller, Window, cut: Int)
  | accept(Window)
  | look
  | help
  | quit

pub table Mistake | message: Str {
  unknown         | "That isn't a command. Type help for the list."
  bad_window      | "A window is a bus from A to I and a number from 1 to 3, such as B2."
  bad_place       | "A place is a number from 0 to 70."
  bad_turns       | "Wait for a whole number of turns, from 1 up."
  bad_rival       | "You can hire Mansa, Kofi or Tunde."
  bad_hire        | "Name a rival, a window and a number of coins, as in: hire kofi B2 4"
}

pub fn parse(line: Str) -> Command {
  lower = line.lower_ascii()
  match lower.words().list() {
    [] | ["wait"] => :wait(1)
    ["wait", turns] => :wait(parse_turns(turns) else fail Mistake.bad_turns)
    ["walk", place] => :walk(parse_place(place) else fail Mistake.bad_place)
    ["ask", window] => :ask(parse_window(window))
    ["hire", rival, window, cut] => {
      :hire(parse_rival(rival), parse_window(window), cut.to_int() else fail Mistake.bad_hire)
    }
    ["hire", ..] => fail Mistake.bad_hire
    ["accept", window] => :accept(parse_window(window))
    ["look"] => :look
    ["help"] | ["?"] => :help
    ["quit"] => :quit
    ["chase", window] => :chase(parse_window(window))
    [word] if word.size == 2 and word[1].is_digit() => :chase(parse_window(word))
    [verb, window] if Step.from_name(verb) is some(step) => :deal(step, parse_window(window))
    else => fail Mistake.unknown
  }
}

fn parse_turns(word: Str) -> Turns? { Turns.of(try word.to_int()) }

fn parse_place(word: Str) -> Place? { Place.of(try word.to_int()) }

fn parse_window(word: Str) -> Window {
  for window in 0..window_count {
    if road.window_name(window).equals_no_case_ascii(word) { return window }
  }

  fail Mistake.bad_window
}

// A rival goes by their name or its first letter.
fn parse_rival(word: Str) -> Seller {
  Seller.all.first_where(
    seller => seller != :you and (seller.name == word or seller.name[..1] == word)
  ) else fail Mistake.bad_rival
}
