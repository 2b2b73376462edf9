// The dances that a child can switch between. Each keeps its own edits.
import json { Json }
import ./dance { Dance }
import ./moves { Move, spell }

pub table Title | label: Str {
  showtime      | "Showtime"
  leader        | "Follow the leader"
  slips         | "Spot the slips"
  mine          | "My dance"
  shared        | "From a friend"
}

pub fn original(title: Title) -> Dance {
  match title {
    // Luna hops where she should step, so her square doesn't close and the first screen has a hint.
    :showtime => Dance.spelled(
      "hhhct scb scb scb scb hhhct",
      bo: "sssr sssr sssr sssr w hhhct",
      luna: "hhhct ssl ssl ssl shl hhhct",
    )
    :leader => Dance.spelled(
      "hhhsctb hhhsctb hhhsctb",
      bo: "ww hhhsctb hhhsctb hhhsctb",
      luna: "wwww hhhsctb hhhsctb hhhsctb",
    )
    :slips => Dance.spelled(
      "sshl sshl sshr sshl sshl sshl",
      bo: "bcst bcst bcst w bcst bcst bcst",
      luna: "hhhrsc hhhrsc hhhrc hhhrsc",
    )
    :mine | :shared => Dance()
  }
}

// What's saved in the browser. A dance that has never been edited isn't in it.
pub type Shelf {
  dances: Map<Text, Dance> = Map(),
  last_open: Text = "",

  // The names that routines have been given, by the letters of their moves.
  pub readonly routine_names: Map<Text, Text> = Map(),
}

pub Shelf is Json

pub fn Shelf.new() -> Shelf { Shelf {} }

pub fn Shelf.dance(self, title: Title) -> Dance { @dances.get(title.name) else original(title) }

pub fn Shelf.last_title(self) -> Title { Title.from_name(@last_open) else :showtime }

pub fn Shelf.keep(edit self, title: Title, dance: Dance) { @dances[title.name] = dance }

pub fn Shelf.note_open(edit self, title: Title) { @last_open = title.name }

// An empty name goes back to having one picked.
pub fn Shelf.name_routine(edit self, phrase: [Move], name: Str) {
  if name.is_empty() {
    _ = @routine_names.swap_remove(spell(phrase))
  } else {
    @routine_names[spell(phrase)] = name
  }
}

// The place for a friend's dance shows only once a link has been opened.
pub fn Shelf.titles(self) -> List<Title> {
  Title.all.filter(title => title != :shared or @dances.has(title.name))
}
