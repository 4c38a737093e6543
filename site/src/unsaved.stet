// A phone may discard a tab and reload it without asking, and the page keeps only its fields by
// itself. This keeps a whole value for as long as its screen is open.
import json { Json }

// What a `Keep` with this name had when the page was reloaded.
pub fn restored<T: Json + Owned>(name: Str) -> T? {
  json.try_decode<T>(try Storage.get(:session, name))
}

pub view Keep<T: Json + Copy + Owned + Equal>(name: Text, value: T) {
  task keep {
    restart on value

    _ = Storage.set(:session, name, json.encode(value))
  }

  // A reload doesn't run this, but leaving the screen does.
  task forget {
    _forgetting = on_exit(() => _ = Storage.set(:session, name, none))
    await sleep(forever)
  }
}
