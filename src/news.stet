// What the player is told after a turn.
import ./cell { Cell, map_height, map_width }
import ./meerkat { Name }
import ./species { Species }

pub type News =
  | dawn
  | woke_hungry(List<Name>)
  | too_hungry(Name)
  | too_hungry_in_cover(Name)
  | out_of_grubs(Name)
  | arrived(Species, Cell)
  | alarm(Name, Species)
  | lingers(Species, Int)
  | gave_up(Species)
  | all_clear
  | chased(Name, Species)

// `mark_at` gives what the map shows now, where a predator has cried.
pub fn News.text(self, mark_at: fn(Cell) -> Text) -> Text {
  match self {
    :dawn => "Dawn. Post a sentry with w, set the others digging with d, then press Space."
    :woke_hungry(names) =>
      "{listed(names)} {if names.size == 1 { "is" } else { "are" }} too hungry to stand sentry."
    :too_hungry(name) => "{name.title} is too hungry to stand sentry, and goes to look for food."
    :too_hungry_in_cover(name) => "{name.title} is too hungry to go back on watch."
    :out_of_grubs(name) => "{name.title} has run out of grubs, and needs a new order."
    :arrived(species, at) =>
      "A {species.name} {species.cry()} to the {compass(at)}, at the {mark_at(at)} on the map."
    :alarm(name, species) => "{name.title} sees a {species.name} and calls the alarm!"
    :lingers(species, turns) =>
      "The {species.name} will hunt for {turns.with_noun("more turn", "more turns")}."
    :gave_up(species) => "The {species.name} gives up and leaves."
    :all_clear => "Press r to send everyone back to work."
    :chased(name, species) => "A {species.name} chases {name.title} away!"
  }
}

fn listed(names: [Name]) -> Text {
  titles = names.map(name => name.title).join(", ")
  (most, some(last)) = titles.cut_last(',') else return titles
  "{most} and{last}"
}

expect listed([:fig]) == "Fig" and listed([:asha, :cleo, :fig]) == "Asha, Cleo and Fig"

// Predators come in at the edge, so this is never asked about the middle of the map.
fn compass(edge: Cell) -> Text {
  ["north", "", "south"][3 * edge.y / map_height] + ["west", "", "east"][3 * edge.x / map_width]
}

expect compass(Cell { x: 0, y: 0 }) == "northwest" and compass(Cell { x: 25, y: 8 }) == "east"
