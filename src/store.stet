// A store is a folder. Opening one replays its journal into a mailroom.
import ./journal { Journal, Turn }
import ./mailroom { Change, Mailroom, Message, Refusal }
import ./page { Limit, Page }

// What the journal's changes add up to.
data State {
  room: Mailroom,
  offsets: List<Size> = [],  // Where each message is in the journal.
}

fn State.apply(edit self, change: Change, offset: Size) {
  @room.apply(change)
  if change is :send(_) { @offsets.push(offset) }
}

// The store as it was when it was opened. Later changes by others don't show in it.
pub type Store { journal: Journal, state: State }

pub fn Store.open(folder: Path) -> Store {
  log = Journal.open(folder)
  var state = State { room: Mailroom.new(log.head.settings.threshold) }
  log.replay(0, (change, offset) => {
    state.apply(change, offset) catch _ { fail log.damage() }  // A refused change is never written.
  })

  Store { journal: log, state }
}

pub fn Store.room(self) -> read Mailroom { @state.room }

pub data Reading { page: Page, messages: List<Message>, unread: Size }

// The page after a position, or after the person's saved one. `messages` goes with its numbers.
pub fn Store.read_page(self, person: Str, position: Size?, limit: Limit) -> Reading {
  saved = @state.room.position_of(person)
  after = position else saved
  if after > @state.room.roster.latest { fail Refusal.not_sent_yet(after) }

  shown = Page.of(@inbox(person, after), after, limit)
  messages = shown.numbers.map(number => @journal.message_at(@state.offsets[number - 1]))
  Reading { page: shown, messages, unread: @count_unread(person) }
}

pub fn Store.count_unread(self, person: Str) -> Size {
  @inbox(person, @state.room.position_of(person)).size
}

fn Store.inbox(self, person: Str, after: Size) -> List<Size> {
  @state.room.open_run.inbox(person, @state.room.roster.stays_of(person), after)
}

// Changes to a store, which all count once they're committed, and otherwise don't.
pub type Writer { turn: Turn, state: State }

pub fn Writer.open(folder: Path) -> Writer {
  turn = Turn.wait_for(folder)
  Writer { turn, state: Store.open(folder).state }
}

pub fn Writer.room(self) -> read Mailroom { @state.room }

pub fn Writer.apply(edit self, change: Change) {
  if @state.room.refusal(change) is some(refusal) { fail refusal }
  @state.apply(change, @turn.add(change))
}

pub fn Writer.commit(take self) { @turn.commit() }
