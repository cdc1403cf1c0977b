// The state of the interface.
import ./family { Family }

// What's open on top of the list of players.
pub type Dialog = naming(Text) | choosing_stage(Text) | forgetting(Text)

pub data App {
  family: Family = Family {},
  selected_player: Size = 0,
  dialog: Dialog? = none,
  // Why the last key did nothing.
  notice: Text = "",
}
