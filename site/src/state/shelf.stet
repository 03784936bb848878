// The takes that have been kept. Each is stored by itself, so that one tab can't undo another's.
import clock { random_id }
import storage
import widgets/dialog
import ../rules/shelving { Shelved, capacity, free_number, newest_first, next_turn }
import ../rules/take { Id, Name, Take, id_count }
import ../rules/tape { Tape }

// What came of trying to add a take.
pub type Outcome = blank | no_room | shelved(Id) | already_shelved(Id)

live stored = storage.records<Shelved>("takes", shows_notice: false)

pub live takes = newest_first(@stored.all.values()).map(shelved => shelved.item)
pub live is_loading = @stored.is_loading
pub live has_failed = @stored.has_failed
pub live room = capacity - @stored.all.size

pub fn find(id: Id) -> Take? { @takes.first_where(kept => kept.id == id) }

// There was room when it began, so it's kept even if there's none now.
pub fn add_recording(tape: Tape) -> Outcome {
  number = free_number(@takes.map(kept => kept.name))
  add(Take(random_id(id_count), "Take {number}", tape))
}

pub fn keep(item: Take) -> Outcome {
  claim before add(_) { last find(item.id) returned none }

  if find(item.id) is not none { return :already_shelved(item.id) }
  if @room <= 0 { :no_room } else { add(item) }
}

fn add(item: Take) -> Outcome {
  @stored.set("{item.id}", Shelved { item, turn: next_turn(@stored.all.values()) })
  :shelved(item.id)
}

pub fn rename(id: Id, name: Name) {
  @stored.change("{id}", shelved => shelved.item.name = copy name)
}

pub action ask_to_delete(item: Take) {
  skip if running

  if await dialog.confirm("Delete “{item.name}”?", accept: "Delete", is_destructive: true) {
    delete(item.id)
  }
}

fn delete(id: Id) { @stored.remove("{id}") }
