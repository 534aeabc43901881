// Why a key that was meant for a meerkat did nothing.
import ./meerkat { Name }

pub type Refusal =
  // For an order.
  | no_place
  | too_hungry
  | chased_away
  // For taking orders back.
  | nothing_to_take_back
  | cell_taken(Name)
  | grubs_promised(Name)
  | place_promised(Name)
  | burrow_full

// This follows the meerkat's name.
pub fn Refusal.reason(self) -> Text {
  match self {
    :no_place => "can't find a free place for that"
    :too_hungry => "is too hungry to stand sentry"
    :chased_away => "was chased away, and won't be back today"
    :nothing_to_take_back => "has nothing to take back"
    :cell_taken(other) => "can't go back, as {other.title} has taken that cell"
    :grubs_promised(other) => "can't go back, as {other.title} has been sent to those grubs"
    :place_promised(other) => "can't go back, as {other.title} has been sent to that place"
    :burrow_full => "can't go back, as that burrow has no room left"
  }
}
