// The dances that a child can switch between. Each keeps its own edits.
import json { Json, Node }
import ./badges { Badge }
import ./dance { Dance }
import ./link { from_link, to_link }
import ./moves { Move, spell }
import ./names { GivenNames, as_read }

pub table Starter | label: Str {
  showtime        | "Showtime"
  leader          | "Follow the leader"
  slips           | "Spot the slips"
  mine            | "My dance"
}

// A friend's dance is known by the moves that they sent, so each link is saved apart.
pub type Title = starter(Starter) | shared(sent: Dance)

// The first version had one key for every link, and didn't keep what had been sent.
const first_shared_key = "shared"

fn Title.key(self) -> Text {
  match self {
    :starter(starter) => starter.name
    :shared(sent) => if sent == Dance() { first_shared_key } else { to_link(sent) }
  }
}

fn Title.from_key(key: Str) -> Title? {
  if Starter.from_name(key) is some(starter) { return :starter(starter) }
  :shared(if key == first_shared_key { Dance() } else { try from_link(key) })
}

pub fn original(title: Title) -> Dance {
  match title {
    :starter(starter) => starting_moves(starter)
    :shared(sent) => sent
  }
}

fn starting_moves(starter: Starter) -> Dance {
  match starter {
    // Luna hops where she should step, so her square doesn't close and the first screen has a hint.
    :showtime => Dance.spelled(
      "hhhct scb scb scb scb hhhct",
      bo: "sssr sssr sssr sssr w hhhct",
      luna: "hhhct ssl ssl ssl shl hhhct",
    )
    :leader => Dance.spelled(
      "hhhsctb hhhsctb hhhsctb",
      bo: "ww hhhsctb hhhsctb hhhsctb",
      luna: "wwww hhhsctb hhhsctb hhhsctb",
    )
    :slips => Dance.spelled(
      "sshl sshl sshr sshl sshl sshl",
      bo: "bcst bcst bcst w bcst bcst bcst",
      luna: "hhhrsc hhhrsc hhhrc hhhrsc",
    )
    :mine => Dance()
  }
}

// A dance, with the names and colors that its routines were shown with.
pub data Snapshot { dance: Dance, badges: List<Badge> = [] }

// What's saved in the browser. A starter that has never been edited isn't in it.
pub type Shelf {
  dances: Map<Text, Dance> = Map(),
  last_open: Text = "",

  // Friends' dances by their numbers, as of the last removal, with a gap where one was removed.
  numbered: List<Text?> = [],

  // The names and colors that each dance's routines were last shown with.
  badges: Map<Text, List<Badge>> = Map(),

  // Each dance as it was before the Start over that it last came to, by that button, Undo or Redo.
  // Saves have a Snapshot's two parts under these two keys, and damage to one leaves the other.
  set_aside: Map<Text, Dance> = Map(),
  badges_set_aside: Map<Text, List<Badge>> = Map(),

  pub readonly given_names: GivenNames = Map(),
}

pub Shelf is Json { given_names as "routine_names" }

pub fn Shelf.new() -> Shelf { Shelf {} }

pub fn is_undamaged(saved: Str) -> Bool { json.try_decode<Shelf>(saved) is not none }

// Keeps all that can be read of a save. It's none if that isn't JSON.
pub fn Shelf.read(saved: Str) -> Shelf? {
  if json.try_decode<Shelf>(saved) is some(whole) { return whole }
  parts = json.parse_with(saved, json.Options { allow_duplicates: true }) catch _ { return none }
  var shelf = Shelf {
    last_open: read_part<Text>(parts.at("last_open")) else "",
    numbered: (parts.at("numbered").as_list() else json.no_items).list().map(read_part<Text>),
    badges: read_entries(parts.at("badges"), read_badges),
    set_aside: read_entries(parts.at("set_aside"), read_part<Dance>),
    badges_set_aside: read_entries(parts.at("badges_set_aside"), read_badges),
    given_names: read_entries(parts.at("routine_names"), read_part<Text>),
  }

  // A damaged dance goes back to how it came, so a friend's keeps its number.
  for entry in parts.at("dances").as_object() else json.no_members {
    if read_part<Dance>(entry.value) is some(dance) {
      shelf.dances[entry.name] = dance
    } else if not shelf.dances.has(entry.name) and Title.from_key(entry.name) is some(title) {
      shelf.dances[entry.name] = original(title)
      _ = shelf.badges.swap_remove(entry.name)
    }
  }

  shelf
}

fn read_part<T: Json + Owned>(part: Node) -> T? { json.try_decode<T>(part.json()) }

fn read_entries<T: Owned>(part: Node, read_one: fn(Node) -> T?) -> Map<Text, T> {
  var entries = Map<Text, T>()
  for entry in part.as_object() else json.no_members {
    if read_one(entry.value) is some(value) { entries[entry.name] = value }
  }

  entries
}

fn read_badges(part: Node) -> List<Badge>? {
  (try part.as_list()).list().filter_map(read_part<Badge>)
}

pub fn Shelf.dance(self, title: Title) -> Dance { @dances.get(title.key()) else original(title) }

pub fn Shelf.has(self, title: Title) -> Bool {
  title is :starter(_) or @dances.has(title.key()) or @numbered.has(title.key())
}

pub fn Shelf.last_title(self) -> Title {
  if Title.from_key(@last_open) is some(title) and @has(title) {
    title
  } else {
    :starter(:showtime)
  }
}

// A tab that hasn't yet heard of a dance's removal mustn't bring it back.
pub fn Shelf.keep(edit self, title: Title, shown: Snapshot) {
  if not @has(title) { return }
  @dances[title.key()] = shown.dance
  @badges[title.key()] = shown.badges
}

pub fn Shelf.badges_of(self, title: Title) -> List<Badge> { @badges.get(title.key()) else [] }

// They're left out if another tab has changed the dance that they were for.
pub fn Shelf.keep_badges(edit self, title: Title, shown: Snapshot) {
  if @has(title) and @dance(title) == shown.dance { @badges[title.key()] = shown.badges }
}

pub fn Shelf.put_aside(edit self, title: Title, taken: Snapshot) {
  if not @has(title) { return }
  @set_aside[title.key()] = taken.dance
  @badges_set_aside[title.key()] = taken.badges
}

// It's none once new moves have been made, since going back would then lose those.
pub fn Shelf.set_aside_from(self, title: Title) -> Snapshot? {
  if @dance(title) != original(title) { return none }
  key = title.key()
  Snapshot { dance: try @set_aside.get(key), badges: @badges_set_aside.get(key) else [] }
}

// Adds a friend's dance, unless it's here already.
pub fn Shelf.receive(edit self, sent: Dance) {
  // A link never changes a dance that's been saved.
  claim every key, dance in old @dances { @dances.get(key) == dance }

  key = Title.shared(sent).key()
  if not @dances.has(key) { @dances[key] = sent }
}

pub fn Shelf.note_open(edit self, title: Title) { @last_open = title.key() }

// A blank name goes back to having one picked.
pub fn Shelf.name_routine(edit self, phrase: [Move], name: Str) {
  moves = spell(phrase)
  if as_read(name).is_empty() {
    _ = @given_names.swap_remove(moves)
  } else {
    @given_names[moves] = name
  }
}

// Only a friend's dance can be removed.
pub fn Shelf.remove(edit self, sent: Dance) {
  spec gone = Title.shared(sent)
  claim not @has(gone) and @dance(gone) == sent and @set_aside_from(gone) is none

  // Every other dance keeps its moves, its routines' names and what Start over took from it.
  claim every other: Text {
    other == gone.key()
      or @dances.get(other) == (old @dances).get(other)
        and @badges.get(other) == (old @badges).get(other)
        and @set_aside.get(other) == (old @set_aside).get(other)
        and @badges_set_aside.get(other) == (old @badges_set_aside).get(other)
  }

  claim @given_names == old @given_names

  key = Title.shared(sent).key()
  @numbered = @keys_by_number().map(other => if other == key { none } else { copy other })
  @dances.retain((other, _) => other != key)
  _ = @badges.swap_remove(key)
  _ = @set_aside.swap_remove(key)
  _ = @badges_set_aside.swap_remove(key)
  @note_open(:starter(:mine))
}

// The dances that came in links, each with its number.
pub fn Shelf.from_friends(self) -> List<(Int, Title)> {
  var found = List<(Int, Title)>()
  for index, entry in @keys_by_number() {
    if entry is some(key) and friends_title(key) is some(title) { found.push((index + 1, title)) }
  }

  found
}

// Those that have come since the last removal follow the highest number that it left in use.
fn Shelf.keys_by_number(self) -> List<Text?> {
  var keys = @numbered[..(@numbered.find_last_where(key => key is not none) else -1) + 1].list()
  for key, _ in @dances {
    if friends_title(key) is not none and not @numbered.has(key) { keys.push(copy key) }
  }

  keys
}

fn friends_title(key: Str) -> Title? {
  title = try Title.from_key(key)
  if title is :shared(_) { title } else { none }
}
