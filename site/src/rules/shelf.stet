// The dances that a child can switch between. Each keeps its own edits.
import json { Json }
import ./dance { Dance }

pub table Title | label: Str {
  showtime      | "Showtime"
  leader        | "Follow the leader"
  slips         | "Spot the slips"
  mine          | "My dance"
}

pub fn original(title: Title) -> Dance {
  match title {
    // Luna hops where she should step, so her square doesn't close and the first screen has a hint.
    :showtime => Dance.spelled(
      "hhhct scb scb scb scb hhhct",
      bo: "sssr sssr sssr sssr w hhhct",
      luna: "hhhct ssl ssl ssl shl hhhct",
    )
    :leader => Dance.spelled(
      "hhhsctb hhhsctb hhhsctb",
      bo: "ww hhhsctb hhhsctb hhhsctb",
      luna: "wwww hhhsctb hhhsctb hhhsctb",
    )
    :slips => Dance.spelled(
      "sshl sshl sshr sshl sshl sshl",
      bo: "bcst bcst bcst w bcst bcst bcst",
      luna: "hhhrsc hhhrsc hhhrc hhhrsc",
    )
    :mine => Dance()
  }
}

// What's saved in the browser. A dance that has never been edited isn't in it.
pub type Shelf { dances: Map<Text, Dance> = Map(), last_open: Text = "" }

pub Shelf is Json

pub fn Shelf.new() -> Shelf { Shelf {} }

pub fn Shelf.dance(self, title: Title) -> Dance { @dances.get(title.name) else original(title) }

pub fn Shelf.last_title(self) -> Title { Title.from_name(@last_open) else :showtime }

pub fn Shelf.keep(edit self, title: Title, dance: Dance) { @dances[title.name] = dance }

pub fn Shelf.note_open(edit self, title: Title) { @last_open = title.name }
