// A store is a folder. Opening one replays its journal into a mailroom.
import ./journal { Journal, Turn }
import ./mailroom { Change, Mailroom }

// What the journal's changes add up to.
data State { room: Mailroom }

fn State.apply(edit self, change: Change) { @room.apply(change) }

// The store as it was when it was opened. Later changes by others don't show in it.
pub type Store { journal: Journal, state: State }

pub fn Store.open(folder: Path) -> Store {
  log = Journal.open(folder)
  var state = State { room: Mailroom.new(log.head.settings.threshold) }
  log.replay(0, (change, _) => {
    state.apply(change) catch _ { fail log.damage() }  // A refused change is never written.
  })

  Store { journal: log, state }
}

pub fn Store.room(self) -> read Mailroom { @state.room }

// Changes to a store, which all count once they're committed, and otherwise don't.
pub type Writer { turn: Turn, state: State }

pub fn Writer.open(folder: Path) -> Writer {
  turn = Turn.wait_for(folder)
  Writer { turn, state: Store.open(folder).state }
}

pub fn Writer.room(self) -> read Mailroom { @state.room }

pub fn Writer.apply(edit self, change: Change) {
  @state.apply(change)
  _ = @turn.add(change)
}

pub fn Writer.commit(take self) { @turn.commit() }
