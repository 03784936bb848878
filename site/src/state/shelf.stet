// The takes that have been kept. Each is stored by itself, so that one tab can't undo another's.
import clock { random_id }
import storage
import widgets/dialog
import ../rules/shelving {
  Shelved, capacity, first_copies, free_number, newest_first, next_rank, rank_above_unread,
}
import ../rules/take { Id, Name, Take, id_count }
import ../rules/tape { Tape }

// What came of trying to add a take.
pub type Outcome = no_room | shelved(Id) | already_shelved(Id)

live stored = storage.records<Shelved>("takes", shows_notice: false)

pub live takes = newest_first(first_copies(@stored.all.values())).map(shelved => shelved.item)
pub live is_loading = @stored.is_loading
pub live has_failed = @stored.has_failed
pub live room = capacity - @takes.size

// There may be takes that aren't in `takes`.
pub live is_unread = @stored.is_unavailable or not @stored.unreadable.is_empty()

pub fn find(id: Id) -> Take? { @takes.first_where(kept => kept.id == id) }

// There was room when it began, so it's kept even if there's none now.
pub fn add_recording(tape: Tape) -> Outcome {
  number = free_number(@takes.map(kept => kept.name))
  add(Take(random_id(id_count), "Take {number}", tape))
}

pub fn keep(item: Take) -> Outcome {
  claim before add(_) { last find(item.id) returned none }

  if find(item.id) is not none { return :already_shelved(item.id) }
  if @room <= 0 { :no_room } else { add(item) }
}

fn add(item: Take) -> Outcome {
  readable = @stored.all.values()
  rank = if @is_unread { rank_above_unread(readable, Clock.now()) } else { next_rank(readable) }
  shelved = Shelved { item, rank }
  @stored.set(shelved.key(), shelved)
  :shelved(item.id)
}

// A take that was kept again while the shelf was unread is stored more than once. Only its first
// copy is listed, but a change has to reach them all, or another would show once that one has gone.
fn keys_of(id: Id) -> List<Text> {
  @stored.all.keys().filter(key => @stored.all.get(key)?.item.id == id)
}

pub fn rename(id: Id, name: Name) {
  for key in keys_of(id) {
    @stored.change(key, shelved => shelved.item.name = copy name)
  }
}

pub action ask_to_delete(item: Take) {
  skip if running

  if await dialog.confirm("Delete “{item.name}”?", accept: "Delete", is_destructive: true) {
    delete(item.id)
  }
}

fn delete(id: Id) {
  for key in keys_of(id) { @stored.remove(key) }
}
