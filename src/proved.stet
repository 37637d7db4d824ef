// This file is only here for its proof that a real conflict is never missed.

import ./filter { Probe }
import ./machine { Access, CoreId }
import ./recorder { Recorder }

// Anything that a recorder can be told.
pub type Event = instruction(CoreId, Access?) | interrupt(CoreId) | order_last(CoreId)

pub data Touch { core: CoreId, access: Access }

// A real conflict goes by exact addresses, and has nothing to do with filters.
spec fn conflict(a: Touch, b: Touch) -> Bool {
  a.core != b.core
    and a.access.address == b.access.address
    and (a.access.stored is not none or b.access.stored is not none)
}

// Two conflicting accesses are logged in the order that they happened. That holds for filters of
// any size, whatever the recorder sees before, between and after them.
pub fn record_conflict(
  edit recorder: Recorder,
  first: Touch,
  between: [Event],
  second: Touch,
  after: [Event],
) -> ProofOnly<Bool> {
  proved require conflict(first, second)
  claim result

  earlier = recorder.next_point(first.core)
  recorder.note_instruction(first.core, first.access)
  spec probe = Probe(first.access.address, recorder.bank_count)
  prove recorder.remembers(earlier, probe, first.access.stored is not none)
  note_all(edit recorder, between)

  later = recorder.next_point(second.core)
  recorder.note_instruction(second.core, second.access)
  prove recorder.is_logged(earlier) and recorder.is_noted(later)
  prove recorder.order_of(earlier) < recorder.order_of(later)
  note_all(edit recorder, after)
  recorder.close_all()

  spec are_logged = recorder.is_logged(earlier) and recorder.is_logged(later)
  proof_only(are_logged and recorder.order_of(earlier) < recorder.order_of(later))
}

fn note_all(edit recorder: Recorder, events: [Event]) {
  claim recorder.extends(old recorder)

  for event in events {
    match event {
      :instruction(core, access) => recorder.note_instruction(core, access)
      :interrupt(core) => recorder.note_interrupt(core)
      :order_last(core) => recorder.order_last(core)
    }
  }
}
