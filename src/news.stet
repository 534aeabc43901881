// What the player is told after a turn.
import ./cell { Cell, map_height, map_width }
import ./meerkat { Name }
import ./species { Species }

pub type News =
  | dawn
  | woke_hungry(List<Name>)
  | too_hungry(Name)
  | too_hungry_in_cover(Name)
  | out_of_grubs(Name)
  | arrived(Species, Cell)
  | alarm(Name, Species)
  | lingers(Species, Int)
  | gave_up(Species)
  | all_clear
  | chased(Name, Species)

// `about` is the first of the items that it tells of.
pub data Sentence { text: Text, about: News }

// Like items share a sentence, and those about predators come first. `mark_at` gives what the map
// shows now, where a predator has cried.
pub fn sentences(news: [News], mark_at: fn(Cell) -> Text) -> List<Sentence> {
  claim every later in 0..result.size {
    every earlier in 0..later { result[earlier].text != result[later].text }
  }

  var told = List<Sentence>()
  for item in news.sorted_by(one => not is_about_predators(one)) {
    text = item.text_among(news, mark_at)
    if not told.any(sentence => sentence.text == text) { told.push(Sentence { text, about: item }) }
  }

  told
}

table is_about_predators(item: News) -> Bool {
  :chased(_, _) or :alarm(_, _) or :arrived(_, _) => true
  :lingers(_, _) or :gave_up(_) or :all_clear     => true
  :dawn or :woke_hungry(_) or :out_of_grubs(_)    => false
  :too_hungry(_) or :too_hungry_in_cover(_)       => false
}

// The sentence that tells of this item, and of all those like it in `news`.
fn News.text_among(self, news: [News], mark_at: fn(Cell) -> Text) -> Text {
  match self {
    :dawn => "Dawn. Post a sentry with w, set the others digging with d, then press Space."
    :woke_hungry(names) => said_of(names, "is", "are") + " too hungry to stand sentry."
    :too_hungry(_) => said_of(
      Name.all.filter(name => news.has(:too_hungry(name))),
      "is too hungry to stand sentry, and goes to look for food.",
      "are too hungry to stand sentry, and go to look for food.",
    )
    :too_hungry_in_cover(_) => said_of(
      Name.all.filter(name => news.has(:too_hungry_in_cover(name))),
      "is too hungry to go back on watch.",
      "are too hungry to go back on watch.",
    )
    :out_of_grubs(_) => said_of(
      Name.all.filter(name => news.has(:out_of_grubs(name))),
      "has run out of grubs, and needs a new order.",
      "have run out of grubs, and need new orders.",
    )
    :arrived(species, at) =>
      "A {species.name} {species.cry()} to the {compass(at)}, at the {mark_at(at)} on the map."
    :alarm(sentry, _) => {
      seen = seen_by(sentry, news)
      said_of(
        Name.all.filter(name => seen_by(name, news) == seen),
        "sees {counted(seen, "a")} and calls the alarm!",
        "see {counted(seen, "a")} and call the alarm!",
      )
    }
    :lingers(_, turns) => {
      hunters = predators_in(news, species => :lingers(species, turns))
      "{capitalized(counted(hunters, "the"))} will hunt for {turns.with_noun("more turn", "more turns")}."
    }
    :gave_up(_) => {
      leavers = predators_in(news, species => :gave_up(species))
      leave = if leavers.size == 1 { "gives up and leaves" } else { "give up and leave" }
      "{capitalized(counted(leavers, "the"))} {leave}."
    }
    :all_clear => "Press r to send everyone back to work."
    :chased(_, species) => {
      caught = Name.all.filter(name => news.has(:chased(name, species)))
      chase = if caught.size == 1 { "chases" } else { "chase" }
      "{capitalized(counted(caught.map(_ => species), "a"))} {chase} {listed(caught)} away!"
    }
  }
}

fn seen_by(sentry: Name, news: [News]) -> List<Species> {
  predators_in(news, species => :alarm(sentry, species))
}

// A predator for each time that the news has `item_for` its kind, with the jackals first.
fn predators_in(news: [News], item_for: fn(Species) -> News) -> List<Species> {
  Species.all.flat_map(species => news.filter(item => item == item_for(species)).map(_ => species))
}

fn counted(predators: [Species], article: Str) -> Text {
  kinds = predators.chunks_by(species => species).map(kind => match kind.size {
    1 => "{article} {kind[0].name}"
    2 => "two {kind[0].name}s"
    else => "{kind.size} {kind[0].name}s"
  })

  kinds.join(" and ")
}

expect counted([:jackal, :jackal, :hawk], "a") == "two jackals and a hawk"

fn capitalized(words: Str) -> Text { words[..1].upper_ascii() + words[1..] }

fn said_of(names: [Name], one: Str, several: Str) -> Text {
  "{listed(names)} {if names.size == 1 { one } else { several }}"
}

fn listed(names: [Name]) -> Text {
  titles = names.map(name => name.title).join(", ")
  (most, some(last)) = titles.cut_last(',') else return titles
  "{most} and{last}"
}

expect listed([:fig]) == "Fig" and listed([:asha, :cleo, :fig]) == "Asha, Cleo and Fig"

// Predators come in at the edge, so this is never asked about the middle of the map.
fn compass(edge: Cell) -> Text {
  ["north", "", "south"][3 * edge.y / map_height] + ["west", "", "east"][3 * edge.x / map_width]
}

expect compass(Cell { x: 0, y: 0 }) == "northwest" and compass(Cell { x: 25, y: 8 }) == "east"
