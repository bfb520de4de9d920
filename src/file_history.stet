// Which files are partly answered, and which items were sent again after they left in each. If a
// file is both, the bank evidently read it, so those items may have been paid twice.
import ./batch { Id }

pub type FileHistory { answered: Set<Int> = Set(), resent_from: Map<Int, List<Id>> = Map() }

pub fn FileHistory.new() -> FileHistory { FileHistory {} }

pub fn FileHistory.is_answered(self, file: Int) -> Bool { @answered.has(file) }

// Whether an item left in this file, and then in another.
pub spec fn FileHistory.was_resent(self, id: Id, file: Int) -> Bool {
  @resent_from.get(file) is some(ids) and ids.has(id)
}

pub fn FileHistory.note_resend(edit self, id: Id, earlier_file: Int) {
  @resent_from.get_or_insert(earlier_file, []).push(id)
}

// If this is the file's first answer, it returns the items that were resent from the file.
pub fn FileHistory.note_answer(edit self, file: Int?) -> List<Id> {
  number = file else return []
  if not @answered.add(number) { return [] }
  copy (@resent_from.get(number) else return [])
}
